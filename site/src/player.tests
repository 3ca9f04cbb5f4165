// Helpers that use the page as a player would. A tile is written as (column, row).
import json { Json }
import test_tabs { BrowserTab, css, open_blank_tab, open_tab }
import ./map/layout { Point }
import ./map/streets
import ./rules/family { Year }
import ./rules/hex { Tile }
import ./rules/places { Place }
import ./rules/sketch { at, fine_town }
import ./rules/story { Progress }
import ./rules/town { Town }

pub fn open_game() -> BrowserTab {
  tab = open_tab("/")
  tab.resize(1440, 900)
  tab
}

pub fn open_on_touch_screen(width: Int, height: Int) -> BrowserTab {
  tab = open_blank_tab()
  tab.add_touch_screen()
  tab.resize(width, height)
  tab.visit("/")
  tab
}

// The page has to go on using this key, or no earlier game would open.
pub const save_key = "seven-on-one-bicycle"

// The page hears this as it would another tab's save.
fn open_save(text: Str) -> BrowserTab {
  tab = open_game()
  tab.store(:local, save_key, text)
  tab
}

pub fn reload_with_save(tab: BrowserTab, text: Str) {
  tab.store(:local, save_key, text)
  tab.reload()
}

// A game as it was saved before the album kept towns.
data OldestSave is Json { town: Town, times: Map<Int, u32> = Map() }

// `times` are the album's, from the first year on, and none of those years has a town.
pub fn open_oldest_save(town: Town, times: [u32] = []) -> BrowserTab {
  var progress = OldestSave { town }
  for index, seconds in times { progress.times[index + 1] = seconds }
  open_save(json.encode(progress))
}

// A game whose first `years` years were each finished with three stars. The last of those towns is
// on the map, unless there's a `present` one.
pub fn open_after_fine_years(years: Year, present: Town? = none) -> BrowserTab {
  var progress = Progress()
  for year in 1..=years {
    progress.rebuild(fine_town(year))
    progress.finish_year()
  }

  if present is some(town) { progress.rebuild(town) }
  open_save(json.encode(progress))
}

// The second year's three-star town has five buildings, eleven pieces of road and 9 coins.
pub fn open_second_year(tool: Str = "Remove") -> BrowserTab {
  tab = open_oldest_save(fine_town(2))
  tab.click(tool)
  tab
}

// Finishes the last year in 8:18:06, and closes the album.
pub fn open_and_finish_last_year() -> BrowserTab {
  tab = open_oldest_save(fine_town(8))
  click_all(tab, ["Finish the album", "Back to town"])
  tab
}

// Moves the Observatory of the last year's three-star town to where the trip takes 8:20:14.
pub fn try_a_slower_site(tab: BrowserTab) {
  drag(tab, [(10, 1), (11, 0)])
  move(tab, "Observatory", 11, 0)
}

pub fn text_of(tab: BrowserTab, selector: Str) -> Text { tab.texts(css(selector)).join(" | ") }

pub type Pointer = mouse | finger

pub fn spot(x: Int, y: Int) -> Point { layout.center(at(x, y)) }

pub fn point_at(tab: BrowserTab, point: Point) { tab.point_at(css("#map"), point.x, point.y) }

// Presses at the first of these points, moves through the others, and doesn't let go.
pub fn hold_along(tab: BrowserTab, points: [Point], using: Pointer = :mouse) {
  for i, point in points {
    match using {
      :mouse => {
        point_at(tab, point)
        if i == 0 { tab.pointer_down() }
      }
      :finger if i == 0 => tab.finger_down(css("#map"), point.x, point.y)
      :finger => tab.finger_move(css("#map"), point.x, point.y)
    }
  }
}

pub fn let_go(tab: BrowserTab, using: Pointer = :mouse) {
  if using == :finger { tab.finger_up() } else { tab.pointer_up() }
}

pub fn drag_along(tab: BrowserTab, points: [Point], using: Pointer = :mouse) {
  hold_along(tab, points, using: using)
  let_go(tab, using: using)
}

pub fn drag(tab: BrowserTab, tiles: [(Int, Int)]) {
  drag_along(tab, tiles.map(((x, y)) => spot(x, y)))
}

pub fn click_point(tab: BrowserTab, point: Point, using: Pointer = :mouse) {
  drag_along(tab, [point], using: using)
}

pub fn click_tile(tab: BrowserTab, x: Int, y: Int, using: Pointer = :mouse) {
  click_point(tab, spot(x, y), using: using)
}

// Clicks wherever the mouse is, whatever has come to be there.
pub fn click_here(tab: BrowserTab) {
  tab.pointer_down()
  tab.pointer_up()
}

pub fn build(tab: BrowserTab, title: Str, x: Int, y: Int) {
  tab.click("Build {title}")
  click_tile(tab, x, y)
}

// Papa takes Mama up to the windmill, turns around, and freewheels back down to the bakery.
pub fn finish_first_town(tab: BrowserTab) {
  build(tab, "Windmill", 3, 0)
  drag(tab, [(3, 2), (3, 1), (3, 0)])
  build(tab, "Bakery", 1, 3)
  drag(tab, [(2, 3), (1, 3)])
}

pub fn click_all(tab: BrowserTab, labels: [Str]) {
  for label in labels { tab.click(label) }
}

pub fn move(tab: BrowserTab, title: Str, x: Int, y: Int) {
  tab.click("Move {title}")
  click_tile(tab, x, y)
}

// The banner and the map, as in "Visiting year 1: 9 coins, 7 pieces, 4 buildings".
pub fn glance(tab: BrowserTab) -> Text {
  banner = tab.texts(css("#visit p")).map(words => "{words}: ").join("")
  pieces = tab.count(css("#map .surface")).with_noun("piece", "pieces")
  buildings = tab.count(css("#map [data-place]")).with_noun("building", "buildings")
  "{banner}{text_of(tab, "#coins")}, {pieces}, {buildings}"
}

pub fn is_standing(tab: BrowserTab, place: Place) -> Bool {
  tab.count(css("#map [data-place={place.name}]")) == 1
}

pub fn has_piece(tab: BrowserTab, one: Tile, other: Tile) -> Bool {
  course = streets.course(:street, min(one, other), max(one, other))
  tab.count(css("#map .surface[d='{course}']")) == 1
}

pub fn stands_at(tab: BrowserTab, place: Place, x: Int, y: Int) -> Bool {
  tab.attribute(css("#map [data-place={place.name}]"), "transform")
    == spot(x, y).plus(0.0, -7.0).translation()
}

// The times in the open album, and the pieces of road on its maps.
pub fn pictures(tab: BrowserTab) -> (Text, Int) {
  (text_of(tab, ".result"), tab.count(css(".miniature .surface")))
}

pub fn use_button(year: Year) -> Text {
  css("figure:nth-child({year}) button", text: "Use this town")
}

pub fn expect_trip(tab: BrowserTab, time: Str) {
  expect text_of(tab, "#verdict h3") == "Everyone is there by {time}"
}

pub fn use_town(tab: BrowserTab, year: Year) { click_all(tab, ["Album", use_button(year)]) }

pub fn go_back(tab: BrowserTab, year: Year) { click_all(tab, ["Album", "Go back to year {year}"]) }

// One year's time in the open album, and the pieces of road on its map.
pub fn picture(tab: BrowserTab, year: Year) -> (Text, Int) {
  figure = "figure:nth-child({year})"
  (text_of(tab, "{figure} .result"), tab.count(css("{figure} .miniature .surface")))
}

pub fn years_to_use(tab: BrowserTab) -> List<Year> {
  years: List<Year> = [1, 2, 3, 4, 5, 6, 7, 8]
  years.filter(year => tab.count(use_button(year)) == 1)
}
