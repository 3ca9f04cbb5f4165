import test_tabs { BrowserTab, css }
import ./player { build, click_all, drag, finish_first_town, open_game, open_oldest_save, text_of }
import ./rules/family { Year }
import ./rules/sketch { fine_town, town_along }

with test_tabs

test "a finished year goes in the album, and the next brings coins, growth and a new stop" {
  tab = open_game()
  finish_first_town(tab)
  expect text_of(tab, "#verdict .stars") == "★★☆"
  expect tab.has_text(css("#verdict"), "Make it by 8:10:00 for another star.")

  tab.double_click("On to year 2")
  expect tab.has_text(css("#chapter"), "Over the river")
  expect text_of(tab, "#coins") == "21 coins" and text_of(tab, "#load") == "269 kg 7 aboard"
  expect text_of(tab, "#verdict h3") == "They can't reach the High School"
  tab.click("Album")
  expect text_of(tab, ".result") == "8:10:59 ★★☆" and tab.count(css(".blank")) == 7
}

test "stars add up over the years, and Undo takes a year back" {
  tab = open_game()
  finish_first_town(tab)
  tab.click("On to year 2")
  build(tab, "High School", 7, 1)
  tab.click("Bridge")
  drag(tab, [(3, 2), (4, 2), (6, 2), (7, 2), (8, 2), (7, 1), (3, 1)])
  tab.click("On to year 3")
  expect text_of(tab, "#star-count") == "★ 3"
  tab.click("Undo")
  expect text_of(tab, "#star-count") == "★ 2" and tab.is_visible("On to year 3")
  tab.click("Redo")
  expect text_of(tab, "#star-count") == "★ 3" and tab.has_text(css("#chapter"), "Year 3")
}

test "the last year ends with the album, and starting again asks first" {
  tab = open_oldest_save(fine_town(8))
  tab.click("Finish the album")
  expect tab.is_visible("Eight years on one bicycle") and text_of(tab, ".result") == "8:18:06 ★★★"
  tab.click("Start a new town")
  tab.click("Cancel")
  expect text_of(tab, ".result") == "8:18:06 ★★★"
  tab.click("Start a new town")
  tab.click("Start again")
  expect text_of(tab, "#star-count") == "★ 0" and text_of(tab, "#coins") == "12 coins"
}

test "each year's stars go by its own targets, and rebuilding leaves the album alone" {
  tab = open_oldest_save(fine_town(8), times: [781, 840, 781, 900, 1260, 1501, 1140])
  drag(tab, [(3, 6), (4, 6)])
  tab.click("Album")
  expect tab.texts(css(".result .stars")) == ["★☆☆", "★★★", "★★☆", "★★★", "★★☆", "★☆☆", "★★★"]
  expect text_of(tab, "#star-count") == "★ 15" and tab.is_visible("The family album")
}

test "finishing the last year again with a slower trip opens the album, and keeps its time" {
  tab = player.open_and_finish_last_year()
  player.try_a_slower_site(tab)
  player.expect_trip(tab, "8:20:14")
  expect text_of(tab, "#verdict .stars") == "★★☆"
  expect text_of(tab, "#verdict #best") == "Your best is 8:18:06."
  tab.click("Finish the album")
  expect text_of(tab, ".result") == "8:18:06 ★★★"
  tab.reload()
  tab.click("Album")
  expect text_of(tab, ".result") == "8:18:06 ★★★"
}

test "a slower finish isn't a step for Undo" {
  tab = player.open_and_finish_last_year()
  player.try_a_slower_site(tab)
  expect text_of(tab, "#verdict #best") == "Your best is 8:18:06."
  click_all(tab, ["Finish the album", "Back to town", "Undo", "Album"])
  expect tab.attribute(css("#map [data-place=observatory]"), "transform")
    == "translate(871.0 114.0)"
  expect text_of(tab, ".result") == "8:18:06 ★★★" and text_of(tab, "#best") == ""
}

test "a finish that only equals the album's time isn't a step for Undo, once the year has a town" {
  tab = open_oldest_save(fine_town(8), times: [1086; 8])

  // The first finish gives this year a town, which an older save lacks.
  click_all(tab, ["Finish the album", "Back to town"])
  expect not tab.is_disabled("Undo")
  tab.reload()
  click_all(tab, ["Finish the album", "Back to town"])
  expect tab.is_disabled("Undo")
}

test "a quicker finish replaces the album's time, and Undo brings that back" {
  tab = open_oldest_save(fine_town(8), times: [600, 600, 600, 600, 600, 600, 600, 1214])
  earlier = List<Text>.filled(7, "8:10:00 ★★★")
  expect text_of(tab, "#best") == ""
  tab.click("Finish the album")
  expect tab.texts(css(".result")) == earlier + ["8:18:06 ★★★"]
  click_all(tab, ["Back to town", "Undo", "Album"])
  expect tab.texts(css(".result")) == earlier + ["8:20:14 ★★☆"]
}

test "the verdict gives this year's best time only while the trip is slower" {
  (year, times, best) = each<(Year, List<u32>, Str)>(
    (8, [600, 600, 600, 600, 600, 600, 600, 1085], "Your best is 8:18:05."),
    (8, [600, 600, 600, 600, 600, 600, 600, 1086], ""),
    (8, [600, 600, 600, 600, 600, 600, 600], ""),
    (2, [600], ""),
  )

  tab = open_oldest_save(fine_town(year), times: times)
  expect tab.count(css("#verdict.works")) == 1 and text_of(tab, "#best") == best
}

test "each picture has a map of its own year's town" {
  set_time_limit(60s)
  tab = player.open_after_fine_years(8)
  drag(tab, [(3, 6), (4, 6)])
  tab.click("Album")
  for year in 1..=8 {
    town = fine_town(year)
    map = "figure:nth-child({year}) .miniature"
    expect tab.count(css("{map} .surface")) == town.roads.size
    expect tab.count(css("{map} [data-place]")) == town.sites.size
    for place, _ in town.sites {
      expect tab.count(css("{map} [data-place={place.name}]")) == 1
    }
  }

  expect tab.count(css("figure .portrait")) == 8 and tab.count(css(".target")) == 0
}

test "a picture with fewer than three stars gives the next target, and an older one has no map" {
  tab = open_oldest_save(town_along(4, ""), times: [659, 840, 1081])
  tab.click("Album")
  expect tab.texts(css(".target")) == ["8:10:00 for another star", "8:18:00 for another star"]
  expect tab.count(css("figure:nth-child(2) .target")) == 0
  expect (tab.count(css("figure .portrait")), tab.count(css(".miniature"))) == (3, 0)
}

test "a full album fits a phone" {
  set_time_limit(60s)
  tab = player.open_after_fine_years(8)
  tab.click("Album")
  for width in [320, 390] {
    tab.resize(width, 740)
    expect not tab.overflows_horizontally(css(".album"))
    for box in tab.bounding_boxes(css(".miniature")) {
      expect box.x >= 0.0 and box.x + box.width <= F64(width) and box.width >= 200.0
    }
  }
}

// The whole of this year's picture is inside the album, below the heading and the way out.
fn expect_in_view(tab: BrowserTab, year: Year, screen_height: Int) {
  (album, back) = (tab.bounding_box(css(".album")), tab.bounding_box("Back to town"))
  photo = tab.bounding_box(css("figure:nth-child({year})"))
  expect 0.0 <= album.y <= back.y and back.y + back.height <= photo.y
  expect not photo.overlaps(tab.bounding_box(css(".heading")))
  expect photo.y + photo.height <= album.y + album.height <= F64(screen_height)
}

test "on a phone, the year that's put in the album is in view, and so is the way out" {
  set_time_limit(120s)
  (width, height, year) = each<(Int, Int, Year)>((390, 844, 7), (360, 640, 4), (320, 568, 1))
  tab = player.open_after_fine_years(8)
  tab.resize(width, height)
  click_all(tab, ["Album", "Go back to year {year}", "Put it in the album"])
  expect_in_view(tab, year, height)
  expect tab.is_focused("Back to town")

  // The Album button still opens it at the beginning.
  click_all(tab, ["Back to town", "Album"])
  expect tab.bounding_box(css(".heading")).y > 0.0 and tab.bounding_box(css("#photo-1")).y > 0.0
}

test "finishing the album brings the last year into view, with the closing words if they fit" {
  set_time_limit(120s)
  (width, height) = each((390, 844), (1366, 680))
  tab = open_oldest_save(fine_town(8), times: [600; 7])
  tab.resize(width, height)
  tab.click("Finish the album")
  expect_in_view(tab, 8, height)
  expect tab.bounding_box(css(".heading")).y >= tab.bounding_box(css(".album")).y
}
