import test_tabs { css }
import ../player { build, click_tile, drag, finish_first_town, open_game, text_of }
import ../rules/family { Year }
import ../rules/hex
import ../rules/model
import ../rules/sketch
import ../rules/town { Town }

with test_tabs

test "the verdict leads a new player from one missing piece to the next" {
  tab = open_game()
  expect text_of(tab, "#verdict h3") == "They can't reach the Windmill"
  tab.click("Build the Windmill")
  click_tile(tab, 3, 0)
  expect text_of(tab, "#verdict p") == "It isn't built yet. Find a site for Papa, beside the wheat."
  build(tab, "Bakery", 1, 3)
  expect text_of(tab, "#verdict p") == "No road leads there from home. Drag one out to its door."
  expect text_of(tab, ".name.missed") == "Bakery | Windmill"
  expect tab.attribute(css("#trouble"), "transform") == "translate(286.0 91.0)"
  drag(tab, [(3, 2), (3, 1), (3, 0)])
  expect text_of(tab, "#verdict h3") == "They can't reach the Bakery"
  expect text_of(tab, ".name.missed") == "Bakery"
}

// The first leg is 56 + 59 + 20 seconds, the second 81 + 84 + 20, the third 79 + 64 + 20, and the
// last 55 + 28 + 25 + 48 + 20.
test "a town that works has a timetable, and its stops are numbered on the map" {
  tab = open_game()
  finish_first_town(tab)
  player.expect_trip(tab, "8:10:59")
  expect text_of(tab, "#stops strong") == "Nursery | Village School | Windmill | Bakery"
  expect text_of(tab, "#stops .time") == "8:02:15 | 8:05:20 | 8:08:03 | 8:10:59"
  expect text_of(tab, "#stops .rider") == "Juno | Pip | Theo | Bea | Otto | Mama | Papa"
  expect text_of(tab, ".name") == "4. Bakery | 3. Windmill | 1. Nursery | 2. Village School"
  expect tab.count(css("#trouble")) == 0
}

test "a hill that's too steep is explained, and ringed on the map" {
  tab = open_game()
  finish_first_town(tab)
  tab.click("Move Windmill")
  click_tile(tab, 1, 1)
  drag(tab, [(3, 2), (2, 1), (1, 1)])
  expect text_of(tab, "#verdict p")
    == "The lightest load that gets near it is 146 kg, and the 12% climb takes 90 kg at most. "
      + "Try a ramp, or a gentler way up."
  expect tab.attribute(css("#trouble"), "transform") == "translate(266.5 190.0)"
}

test "a hill that has a ramp already isn't said to need one" {
  dead_ends = "w w bakery home se se nursery home"
  tab = player.open_oldest_save(
    sketch.town_along(1, "{dead_ends} ne ne ne nw nw^ windmill e e village_school")
  )
  expect text_of(tab, "#verdict p")
    == "The lightest load that gets near it is 253 kg, and the 6% climb takes 230 kg at most. "
      + "Try a gentler way up, or a stop before it."
}

test "a corner that's too sharp is explained, and ringed on the map" {
  tab = player.open_oldest_save(
    sketch.town_along(1, "e nw nw nursery nw w bakery e ne village_school ne nw windmill")
  )
  expect text_of(tab, "#verdict p")
    == "The lightest load that gets near it is 253 kg, and the sharp corner takes 190 kg at most. "
      + "Try a wider bend."
  expect tab.attribute(css("#trouble"), "transform") == "translate(364.0 478.0)"
}

test "a stop that isn't built is for whoever needs it this year" {
  var town = sketch.fine_town(7)
  town.demolish(:high_school)
  expect text_of(player.open_oldest_save(town), "#verdict p")
    == "It isn't built yet. Find a site for Otto, across the river."
}

test "a three-star town is told so" {
  tab = player.open_oldest_save(sketch.fine_town(1))
  expect text_of(tab, "#verdict .stars") == "★★★"
  expect text_of(tab, "#verdict p") == "A perfect morning, with time to spare."
}

test "a family that's stranded is told who is stuck, and where" {
  spokes = "w w bakery home se se nursery home e e e e e high_school"
  tab = player.open_oldest_save(
    sketch.town_along(2, "{spokes} home ne nw nw ne village_school nw^ w windmill")
  )
  expect text_of(tab, "#verdict p")
    == "Each stop works alone, but not all in one trip. Theo, Juno, Pip and Papa are left stuck, "
      + "at 149 kg, and a U-turn takes 110 kg at most. Give them a road onward."
  expect tab.attribute(css("#trouble"), "transform") == "translate(169.0 148.0)"
}

// The first of this year's drawn towns that has a trip, and a different time from the fine town.
fn new_town_with_a_trip(year: Year) -> (Town, Int) {
  for seed in 0..100 {
    town = sketch.drawn_town(year, u32(seed))
    seconds = model.quickest(town) else continue
    if seconds != sketch.fine_seconds(year) { return (town, seconds) }
  }

  panic("some drawn town has a trip")
}

test "a town that's drawn on the page shows the model's time, and the album keeps it" {
  set_time_limit(120s)
  year: Year = each(2, 8)
  (town, seconds) = new_town_with_a_trip(year)
  tab = player.open_oldest_save(Town(year: year))
  for link, road in town.roads {
    tab.click(match road {
      :street => "Street"
      :ramp => "Ramp"
      :bridge => "Bridge"
    })

    drag(tab, [link.first, link.second].map(tile => (hex.column(tile), hex.row(tile))))
  }

  for place, tile in town.sites { build(tab, place.title, hex.column(tile), hex.row(tile)) }

  time = "8:{(seconds / 60).zero_pad(2)}:{(seconds % 60).zero_pad(2)}"
  player.expect_trip(tab, time)
  tab.click(if year == 8 { "Finish the album" } else { "On to year {year + 1}" })
  if year < 8 { tab.click("Album") }
  expect text_of(tab, ".result").starts_with("{time} ")
}
