import test_tabs { BrowserTab, css, open_tab }
import ./player
import ./rules/sketch

with test_tabs

test "the valley is drawn" {
  tab = open_tab("/")
  expect tab.count(css("#map .top")) == 130
  expect (tab.count(css("#map .wheat")), tab.count(css("#map .sand"))) == (4, 3)
}

test "the game opens with a lane from home to the nursery and the village school" {
  tab = open_tab("/")
  expect tab.count(css(".surface.street")) == 4 and tab.count(css("#map [data-place]")) == 2
  expect tab.attribute(css("#map [data-place=nursery]"), "transform") == "translate(286.0 357.0)"
}

test "README.md's first year works as it's shown" {
  set_time_limit(120s)
  tab = player.open_game()
  player.build(tab, "Windmill", 3, 0)
  player.click_tile(tab, 3, 0)
  player.click_tile(tab, 3, 2)
  player.build(tab, "Bakery", 1, 3)
  player.drag(tab, [(2, 3), (1, 3)])
  expect player.glance(tab) == "9 coins, 7 pieces, 4 buildings" and tab.is_visible("Pause")
  player.expect_trip(tab, "8:10:59")
  player.click_all(tab, ["On to year 2", "Album"])
  expect player.pictures(tab) == ("8:10:59 ★★☆", 7)
}

test "nothing that's clicked or typed at random breaks the page" {
  set_time_limit(120s)
  tab = open_tab("/")
  expect tab.run_random_steps(60) succeeds
}

test "the page fits a phone, where two taps lay a street" {
  tab = open_tab("/")
  tab.resize(360, 740)
  expect not tab.overflows_horizontally(css("html"))
  for x in [3, 5] { player.click_tile(tab, x, 6, using: :finger) }
  expect tab.texts(css("#coins")) == ["10 coins"]
}

test "on a phone that's held sideways, a swipe near the side scrolls, and builds nothing" {
  tab = open_tab("/")
  tab.resize(844, 390)
  tab.finger_down(css(".stage"), 150.0, 270.0)
  top = tab.bounding_box(css("#map")).y
  tab.finger_move(css(".stage"), 150.0, 150.0)
  tab.finger_up()
  expect tab.bounding_box(css("#map")).y < top - 50.0 and tab.texts(css("#coins")) == ["12 coins"]
}

test "in any window, the whole map can be seen at once, with room beside it to scroll by" {
  set_time_limit(120s)
  tab = open_tab("/")
  for width in [320, 568, 667, 768, 860, 861, 932, 1440] {
    for height in [320, 390, 600, 1024] {
      tab.resize(width, height)
      map = tab.bounding_box(css("#map"))
      (spare_width, spare_height) = (F64(width) - map.width, F64(height) - map.height)
      expect min(spare_width, spare_height) >= 0.0 and max(spare_width, spare_height) >= 60.0

      // The pointer would miss its tile if the drawing didn't fill its box.
      expect (map.height - map.width * 716.0 / 1080.0).abs() < 1.0
    }
  }
}

fn map_width(tab: BrowserTab) -> F64 { tab.bounding_box(css("#map")).width }

test "a large phone that's held sideways gets as large a map as a smaller one" {
  set_time_limit(120s)
  (width, height, least) = each((863, 360, 434.0), (915, 412, 497.0), (932, 430, 519.0))
  tab = player.open_on_touch_screen(width, height)
  at_first = map_width(tab)
  expect at_first.round() >= least
  tab.click("Remove")
  expect map_width(tab) == at_first
  tab.click("Bridge")
  player.click_tile(tab, 3, 6, using: :finger)
  expect tab.count(css(".anchor")) == 1 and map_width(tab) == at_first
}

// The map's width in windows of every shape, and on both sides of each size where the layout turns.
fn map_widths(tab: BrowserTab) -> List<(Int, Int, F64)> {
  var found = List<(Int, Int, F64)>()
  for width in [360, 521, 860, 861, 940, 1024, 1200, 1201, 1920] {
    for height in [320, 430, 520, 521, 600, 900] {
      tab.resize(width, height)
      found.push((width, height, map_width(tab)))
    }
  }

  found
}

test "in any window, the map is at least 340 pixels wide, even under a warning" {
  set_time_limit(120s)
  tab = player.open_on_touch_screen(1440, 900)
  if each(false, true) {
    player.reload_with_save(tab, "scribble")
    expect tab.count(css("header .alert")) == 1
  }

  expect map_widths(tab).filter(((_, _, map)) => map < 340.0) == []
}

test "in any window, the map keeps its size whatever the line under the tools says" {
  set_time_limit(480s)
  tab = player.open_oldest_save(sketch.town_along(8, "e e"))
  at_first = map_widths(tab)
  for label in ["Remove", "Build Music School", "Bridge"] {
    tab.click(label)
    if label == "Bridge" { player.click_tile(tab, 3, 6) }
    for i, size in map_widths(tab) { expect size == at_first[i] }
  }
}
