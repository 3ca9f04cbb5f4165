import test_tabs { BrowserTab, css }
import ./map/layout
import ./player { build, click_tile, drag, finish_first_town, open_game, open_town, text_of }
import ./rules/places { Place }
import ./rules/sketch { at, fine_town, town_along }

with test_tabs

fn click_all(tab: BrowserTab, labels: [Str]) {
  for label in labels { tab.click(label) }
}

fn move(tab: BrowserTab, title: Str, x: Int, y: Int) {
  tab.click("Move {title}")
  click_tile(tab, x, y)
}

// What the banner says, the coins, and the pieces of road on the map.
fn glance(tab: BrowserTab) -> (Text, Text, Int) {
  (text_of(tab, "#visit p"), text_of(tab, "#coins"), tab.count(css("#map .surface")))
}

fn stands_at(tab: BrowserTab, place: Place, x: Int, y: Int) -> Bool {
  tab.attribute(css("#map [data-place={place.name}]"), "transform")
    == layout.center(at(x, y)).plus(0.0, -7.0).translation()
}

// The times in the open album, and the pieces of road on its maps.
fn pictures(tab: BrowserTab) -> (Text, Int) {
  (text_of(tab, ".result"), tab.count(css(".miniature .surface")))
}

// Finishes the first town, begins on the second year, and opens the album.
fn open_album_in_second_year() -> BrowserTab {
  tab = open_game()
  finish_first_town(tab)
  tab.click("On to year 2")
  drag(tab, [(3, 6), (4, 6)])
  build(tab, "High School", 7, 1)
  expect glance(tab) == ("", "20 coins", 8)
  tab.click("Album")
  tab
}

fn visit_first_year() -> BrowserTab {
  tab = open_album_in_second_year()
  tab.click("Go back to year 1")
  tab
}

test "going back puts that year's town on the map, with its coins, riders and stops" {
  set_time_limit(120s)
  tab = open_album_in_second_year()
  expect pictures(tab) == ("8:10:59 ★★☆", 7)
  expect tab.count(css(".miniature [data-place]")) == 4
  expect tab.count(css(".miniature [data-place=high_school]")) == 0
  expect text_of(tab, ".target") == "8:10:00 for another star"
  expect text_of(tab, "figure button") == "Go back to year 1"

  tab.click("Go back to year 1")
  expect tab.count(css(".album")) == 0 and glance(tab) == ("Visiting year 1", "9 coins", 7)
  expect text_of(tab, "#load") == "253 kg 7 aboard" and not tab.has_text(css("main"), "High School")
  expect tab.count(css("[data-place=high_school]")) == 0
  expect text_of(tab, "#verdict h3") == "Everyone is there by 8:10:59"
  expect tab.has_text(css("#verdict"), "Make it by 8:10:00 for another star.")
  expect text_of(tab, "#verdict button") == "Put it in the album"
}

test "a quicker town goes in the album, and the present is as it was left" {
  set_time_limit(120s)
  tab = visit_first_year()
  tab.click("Ramp")
  drag(tab, [(3, 2), (2, 1)])
  tab.click("Street")
  drag(tab, [(2, 1), (1, 1), (1, 2), (1, 3)])
  move(tab, "Windmill", 1, 1)
  expect text_of(tab, "#verdict h3") == "Everyone is there by 8:08:55"
  tab.click("Put it in the album")
  expect pictures(tab) == ("8:08:55 ★★★", 11) and text_of(tab, ".target") == ""
  tab.click("Back to town")
  expect glance(tab) == ("Visiting year 1", "3 coins", 11)

  tab.click("Return to the present")
  expect glance(tab) == ("", "20 coins", 8) and tab.has_text(css("#chapter"), "Year 2 of 8")
  expect text_of(tab, "#load") == "269 kg 7 aboard" and text_of(tab, "#star-count") == "★ 3"
  expect stands_at(tab, :windmill, 3, 0) and stands_at(tab, :high_school, 7, 1)

  // The keys still work, though the button that had the focus has gone.
  for stars in ["★ 3", "★ 2"] {
    tab.press("ctrl+z")
    expect glance(tab) == ("Visiting year 1", "3 coins", 11)
    expect text_of(tab, "#star-count") == stars
  }
}

test "a slower or an equal town leaves the album alone, and is no step for Undo" {
  set_time_limit(120s)
  tab = visit_first_year()
  drag(tab, [(3, 0), (2, 0)])
  move(tab, "Windmill", 2, 0)
  expect text_of(tab, "#verdict h3") == "Everyone is there by 8:12:31"
  expect text_of(tab, "#best") == "Your best is 8:10:59."
  tab.click("Put it in the album")
  expect pictures(tab) == ("8:10:59 ★★☆", 7)

  click_all(tab, ["Back to town", "Undo"])
  expect stands_at(tab, :windmill, 3, 0) and glance(tab) == ("Visiting year 1", "8 coins", 8)
  expect text_of(tab, "#verdict h3") == "Everyone is there by 8:10:59"
  click_all(tab, ["Put it in the album", "Go back to year 1"])
  expect glance(tab) == ("Visiting year 1", "9 coins", 7)
}

test "a visit survives a reload, other tabs follow it, and Undo brings back dropped work" {
  set_time_limit(120s)
  tab = visit_first_year()
  drag(tab, [(3, 6), (2, 6), (1, 6)])
  tab.reload()
  other = open_game()
  expect glance(tab) == ("Visiting year 1", "7 coins", 9) and glance(other) == glance(tab)
  tab.click("Return to the present")
  expect glance(tab) == ("", "20 coins", 8) and glance(other) == glance(tab)
  click_all(tab, ["Album", "Go back to year 1"])
  expect glance(tab) == ("Visiting year 1", "9 coins", 7) and glance(other) == glance(tab)
  click_all(tab, ["Undo", "Undo"])
  expect glance(tab) == ("Visiting year 1", "7 coins", 9) and glance(other) == glance(tab)
}

test "starting a new town clears the visit and the album's towns, and Undo brings them back" {
  set_time_limit(120s)
  tab = visit_first_year()
  click_all(tab, ["Album", "Start a new town", "Start again", "Album"])
  expect glance(tab) == ("", "12 coins", 4) and text_of(tab, "#star-count") == "★ 0"
  expect pictures(tab) == ("", 0) and tab.count(css("figure button")) == 0
  click_all(tab, ["Back to town", "Undo", "Album"])
  expect glance(tab) == ("Visiting year 1", "9 coins", 7) and pictures(tab) == ("8:10:59 ★★☆", 7)
  click_all(tab, ["Back to town", "Return to the present"])
  expect glance(tab) == ("", "20 coins", 8)
}
