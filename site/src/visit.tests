import test_tabs { BrowserTab, css }
import ./player {
  build, click_all, click_tile, drag, finish_first_town, glance, move, open_game, pictures,
  stands_at, text_of,
}

with test_tabs

// Finishes the first town, begins on the second year, and opens the album.
fn open_album_in_second_year() -> BrowserTab {
  tab = open_game()
  finish_first_town(tab)
  tab.click("On to year 2")
  drag(tab, [(3, 6), (4, 6)])
  build(tab, "High School", 7, 1)
  expect glance(tab) == "20 coins, 8 pieces, 5 buildings"
  tab.click("Album")
  tab
}

fn visit_first_year() -> BrowserTab {
  tab = open_album_in_second_year()
  tab.click("Go back to year 1")
  tab
}

test "going back puts that year's town on the map, with its coins, riders and stops" {
  set_time_limit(120s)
  tab = open_album_in_second_year()
  expect pictures(tab) == ("8:10:59 ★★☆", 7)
  expect tab.count(css(".miniature [data-place]")) == 4
  expect tab.count(css(".miniature [data-place=high_school]")) == 0
  expect text_of(tab, ".target") == "8:10:00 for another star"
  expect text_of(tab, "figure button") == "Go back to year 1 | Use this town"

  tab.click("Go back to year 1")
  expect tab.count(css(".album")) == 0
    and glance(tab) == "Visiting year 1: 9 coins, 7 pieces, 4 buildings"
  expect text_of(tab, "#load") == "253 kg 7 aboard" and not tab.has_text(css("main"), "High School")
  expect tab.count(css("[data-place=high_school]")) == 0
  player.expect_trip(tab, "8:10:59")
  expect tab.has_text(css("#verdict"), "Make it by 8:10:00 for another star.")
  expect text_of(tab, "#verdict button") == "Put it in the album"
}

test "a quicker town goes in the album, and the present is as it was left" {
  set_time_limit(120s)
  tab = visit_first_year()
  tab.click("Ramp")
  drag(tab, [(3, 2), (2, 1)])
  tab.click("Street")
  drag(tab, [(2, 1), (1, 1), (1, 2), (1, 3)])
  move(tab, "Windmill", 1, 1)
  player.expect_trip(tab, "8:08:55")
  tab.click("Put it in the album")
  expect pictures(tab) == ("8:08:55 ★★★", 11) and text_of(tab, ".target") == ""
  tab.click("Back to town")
  expect glance(tab) == "Visiting year 1: 3 coins, 11 pieces, 4 buildings"

  tab.click("Return to the present")
  expect glance(tab) == "20 coins, 8 pieces, 5 buildings"
    and tab.has_text(css("#chapter"), "Year 2 of 8")
  expect text_of(tab, "#load") == "269 kg 7 aboard" and text_of(tab, "#star-count") == "★ 3"
  expect stands_at(tab, :windmill, 3, 0) and stands_at(tab, :high_school, 7, 1)

  // The keys still work, though the button that had the focus has gone.
  for stars in ["★ 3", "★ 2"] {
    tab.press("ctrl+z")
    expect glance(tab) == "Visiting year 1: 3 coins, 11 pieces, 4 buildings"
    expect text_of(tab, "#star-count") == stars
  }
}

test "a slower or an equal town leaves the album alone, and is no step for Undo" {
  set_time_limit(120s)
  tab = visit_first_year()
  drag(tab, [(3, 0), (2, 0)])
  move(tab, "Windmill", 2, 0)
  player.expect_trip(tab, "8:12:31")
  expect text_of(tab, "#best") == "Your best is 8:10:59."
  tab.click("Put it in the album")
  expect pictures(tab) == ("8:10:59 ★★☆", 7)

  click_all(tab, ["Back to town", "Undo"])
  expect stands_at(tab, :windmill, 3, 0)
    and glance(tab) == "Visiting year 1: 8 coins, 8 pieces, 4 buildings"
  player.expect_trip(tab, "8:10:59")
  click_all(tab, ["Put it in the album", "Go back to year 1"])
  expect glance(tab) == "Visiting year 1: 9 coins, 7 pieces, 4 buildings"
}

test "a visit survives a reload, other tabs follow it, and Undo brings back dropped work" {
  set_time_limit(120s)
  tab = visit_first_year()
  drag(tab, [(3, 6), (2, 6), (1, 6)])
  tab.reload()
  other = open_game()
  expect glance(tab) == "Visiting year 1: 7 coins, 9 pieces, 4 buildings"
    and glance(other) == glance(tab)
  tab.click("Return to the present")
  expect glance(tab) == "20 coins, 8 pieces, 5 buildings" and glance(other) == glance(tab)
  click_all(tab, ["Album", "Go back to year 1"])
  expect glance(tab) == "Visiting year 1: 9 coins, 7 pieces, 4 buildings"
    and glance(other) == glance(tab)
  click_all(tab, ["Undo", "Undo"])
  expect glance(tab) == "Visiting year 1: 7 coins, 9 pieces, 4 buildings"
    and glance(other) == glance(tab)
}

test "starting a new town clears the visit and the album's towns, and Undo brings them back" {
  set_time_limit(120s)
  tab = visit_first_year()
  click_all(tab, ["Album", "Start a new town", "Start again", "Album"])
  expect glance(tab) == "12 coins, 4 pieces, 2 buildings" and text_of(tab, "#star-count") == "★ 0"
  expect pictures(tab) == ("", 0) and tab.count(css("figure button")) == 0
  click_all(tab, ["Back to town", "Undo", "Album"])
  expect glance(tab) == "Visiting year 1: 9 coins, 7 pieces, 4 buildings"
    and pictures(tab) == ("8:10:59 ★★☆", 7)
  click_all(tab, ["Back to town", "Return to the present"])
  expect glance(tab) == "20 coins, 8 pieces, 5 buildings"
}

test "the last year can be visited, apart from the present that's in the same year" {
  set_time_limit(120s)
  tab = player.open_and_finish_last_year()
  player.try_a_slower_site(tab)
  tab.click("Move Bakery")
  expect tab.count(css(".site")) > 0
  click_all(tab, ["Album", "Go back to year 8"])
  expect glance(tab) == "Visiting year 8: 37 coins, 19 pieces, 7 buildings"
    and tab.count(css(".site")) == 0
  player.expect_trip(tab, "8:18:06")
  expect text_of(tab, "#verdict button") == "Put it in the album"

  click_all(tab, ["Move Bakery", "Return to the present"])
  expect glance(tab) == "36 coins, 20 pieces, 7 buildings" and tab.count(css(".site")) == 0
  player.expect_trip(tab, "8:20:14")
}

test "going back to the year that's being visited puts down a road, and alone is no step" {
  set_time_limit(120s)
  tab = player.open_and_finish_last_year()
  click_all(tab, ["Album", "Go back to year 8"])
  click_tile(tab, 3, 6)
  expect tab.count(css(".anchor")) == 1
  click_all(tab, ["Album", "Go back to year 8"])
  expect tab.count(css(".anchor")) == 0
  tab.click("Undo")
  expect glance(tab) == "37 coins, 19 pieces, 7 buildings"
}

test "a drag that began on a visit builds nothing in the present, if another tab returns" {
  set_time_limit(120s)
  one = player.open_and_finish_last_year()
  click_all(one, ["Album", "Go back to year 8"])
  other = open_game()
  player.hold_along(one, [player.spot(3, 6), player.spot(4, 6)])
  expect glance(one) == "Visiting year 8: 36 coins, 20 pieces, 7 buildings"
  other.click("Return to the present")
  one.pointer_up()
  expect glance(one) == "37 coins, 19 pieces, 7 buildings" and glance(other) == glance(one)
}

test "on a phone the way back stays in view, and clear of the map" {
  set_time_limit(120s)
  (width, height) = each((360, 740), (568, 320))
  tab = player.open_and_finish_last_year()
  tab.resize(width, height)
  click_all(tab, ["Album", "Go back to year 8", "Move Boatyard"])
  (banner, map) = (tab.bounding_box(css("#visit")), tab.bounding_box(css("#map")))
  expect banner.y == 0.0 and map.y >= banner.height and map.y + map.height <= F64(height)
  expect not tab.overflows_horizontally(css("html"))
}

test "nothing that's clicked or typed at random breaks a visit" {
  set_time_limit(120s)
  tab = player.open_after_fine_years(8)
  click_all(tab, ["Album", "Go back to year 3", "Put it in the album"])
  expect tab.run_random_steps(40) succeeds
}
