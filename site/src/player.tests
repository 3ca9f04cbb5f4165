// Helpers that use the page as a player would. A tile is written as (column, row).
import json { Json }
import test_tabs { BrowserTab, css, open_blank_tab, open_tab }
import ./map/layout { Point }
import ./rules/family { Year }
import ./rules/places { Place }
import ./rules/sketch { at, fine_town, town_along }
import ./rules/story { Progress }
import ./rules/town { Town }

pub fn open_game() -> BrowserTab {
  tab = open_tab("/")
  tab.resize(1440, 900)
  tab
}

pub fn open_on_touch_screen(width: Int, height: Int) -> BrowserTab {
  tab = open_blank_tab()
  tab.add_touch_screen()
  tab.resize(width, height)
  tab.visit("/")
  tab
}

// A game as it was saved before the album kept towns.
data OlderSave is Json { town: Town, times: Map<Int, u32> = Map() }

// `times` are the album's, from the first year on.
pub fn open_town(town: Town, times: [u32] = []) -> BrowserTab {
  var progress = OlderSave { town }
  for index, seconds in times { progress.times[index + 1] = seconds }
  tab = open_game()
  tab.store(:local, "seven-on-one-bicycle", json.encode(progress))
  tab
}

// A game whose first `years` years were each finished with three stars.
pub fn open_after_fine_years(years: Year) -> BrowserTab {
  var progress = Progress()
  for year in 1..=years {
    progress.rebuild(town_along(year, fine_town(year).0))
    progress.finish_year()
  }

  tab = open_game()
  tab.store(:local, "seven-on-one-bicycle", json.encode(progress))
  tab
}

pub fn text_of(tab: BrowserTab, selector: Str) -> Text { tab.texts(css(selector)).join(" | ") }

pub fn point_at(tab: BrowserTab, point: Point) { tab.point_at(css("#map"), point.x, point.y) }

pub fn hover(tab: BrowserTab, x: Int, y: Int) { point_at(tab, layout.center(at(x, y))) }

pub fn click_point(tab: BrowserTab, point: Point) {
  point_at(tab, point)
  tab.pointer_down()
  tab.pointer_up()
}

pub fn click_tile(tab: BrowserTab, x: Int, y: Int) { click_point(tab, layout.center(at(x, y))) }

pub fn tap_tile(tab: BrowserTab, x: Int, y: Int) {
  point = layout.center(at(x, y))
  tab.finger_down(css("#map"), point.x, point.y)
  tab.finger_up()
}

// Drags through these tiles, and doesn't let go.
pub fn begin_drag(tab: BrowserTab, tiles: [(Int, Int)]) {
  for i, (x, y) in tiles {
    hover(tab, x, y)
    if i == 0 { tab.pointer_down() }
  }
}

pub fn drag(tab: BrowserTab, tiles: [(Int, Int)]) {
  begin_drag(tab, tiles)
  tab.pointer_up()
}

pub fn build(tab: BrowserTab, title: Str, x: Int, y: Int) {
  tab.click("Build {title}")
  click_tile(tab, x, y)
}

// Papa takes Mama up to the windmill, turns around, and freewheels back down to the bakery.
pub fn finish_first_town(tab: BrowserTab) {
  build(tab, "Windmill", 3, 0)
  drag(tab, [(3, 2), (3, 1), (3, 0)])
  build(tab, "Bakery", 1, 3)
  drag(tab, [(2, 3), (1, 3)])
}

pub fn click_all(tab: BrowserTab, labels: [Str]) {
  for label in labels { tab.click(label) }
}

pub fn move(tab: BrowserTab, title: Str, x: Int, y: Int) {
  tab.click("Move {title}")
  click_tile(tab, x, y)
}

// What the banner says, the coins, and the pieces of road on the map.
pub fn glance(tab: BrowserTab) -> (Text, Text, Int) {
  (text_of(tab, "#visit p"), text_of(tab, "#coins"), tab.count(css("#map .surface")))
}

pub fn stands_at(tab: BrowserTab, place: Place, x: Int, y: Int) -> Bool {
  tab.attribute(css("#map [data-place={place.name}]"), "transform")
    == layout.center(at(x, y)).plus(0.0, -7.0).translation()
}

// The times in the open album, and the pieces of road on its maps.
pub fn pictures(tab: BrowserTab) -> (Text, Int) {
  (text_of(tab, ".result"), tab.count(css(".miniature .surface")))
}
