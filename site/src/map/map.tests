import test_tabs { BrowserTab, css }
import ../player { click_point, point_at, text_of }
import ../rules/places { Place }
import ../rules/sketch { at, fine_town, town_along }

with test_tabs

// It has five buildings, eleven pieces of road and 9 coins.
fn open_second_year(tool: Str = "Remove") -> BrowserTab {
  tab = player.open_town(town_along(2, fine_town(2).0))
  tab.click(tool)
  tab
}

fn stock(tab: BrowserTab) -> (Int, Int, Text) {
  (tab.count(css("#map [data-place]")), tab.count(css(".surface")), text_of(tab, "#coins"))
}

fn is_standing(tab: BrowserTab, place: Place) -> Bool {
  tab.count(css("#map [data-place={place.name}]")) == 1
}

fn right_click(tab: BrowserTab, point: Point) {
  point_at(tab, point)
  tab.right_click(css("#map"))
}

test "only the main button removes" {
  tab = open_second_year()
  right_click(tab, layout.center(at(7, 1)))
  expect stock(tab) == (5, 11, "9 coins") and tab.is_disabled("Undo")
  player.click_tile(tab, 7, 1)
  expect stock(tab) == (4, 11, "9 coins")
}

test "only the main button begins or ends a road" {
  tab = open_second_year(tool: "Street")
  right_click(tab, layout.center(at(0, 6)))
  player.click_tile(tab, 3, 6)
  right_click(tab, layout.center(at(5, 6)))
  expect tab.is_disabled("Undo")
  player.click_tile(tab, 4, 6)
  expect stock(tab) == (5, 12, "8 coins")
}

test "a click on a school's wall, window or roof removes the school, and no road" {
  tab = open_second_year()
  for (place, tile, x, y) in [
    (Place.high_school, at(7, 1), 23.0, -14.0),
    (Place.high_school, at(7, 1), -20.0, -26.0),
    (Place.village_school, at(5, 3), 20.0, -18.0),
    (Place.village_school, at(5, 3), 21.0, -31.0),
  ] {
    click_point(tab, layout.center(tile).plus(x, y))
    expect stock(tab) == (4, 11, "9 coins") and not is_standing(tab, place)
    tab.click("Undo")
  }
}

test "a road beside a building can be clicked" {
  tab = open_second_year()
  click_point(tab, layout.midpoint(at(7, 1), at(8, 1)))
  expect stock(tab) == (5, 10, "12 coins") and tab.count(css(".surface.ramp")) == 1
}

test "a road behind a building can be dragged along, from its end or from where it's hidden" {
  tab = open_second_year()
  (behind, school) = (layout.center(at(6, 2)), layout.center(at(5, 3)))
  roof = school.plus(21.0, -31.0)
  for (from, to) in [(behind, school), (school, behind), (roof, school), (roof, behind)] {
    point_at(tab, from)
    tab.pointer_down()
    point_at(tab, to)
    tab.pointer_up()
    expect stock(tab) == (5, 10, "10 coins")
    tab.click("Undo")
  }
}
