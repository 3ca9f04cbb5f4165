import test_tabs { BrowserTab, css }
import ../player { point_at, text_of }
import ../rules/sketch { at, fine_town, town_along }

with test_tabs

// It has five buildings, eleven pieces of road and 9 coins.
fn open_second_year(tool: Str = "Remove") -> BrowserTab {
  tab = player.open_town(town_along(2, fine_town(2).0))
  tab.click(tool)
  tab
}

fn stock(tab: BrowserTab) -> (Int, Int, Text) {
  (tab.count(css("#map [data-place]")), tab.count(css(".surface")), text_of(tab, "#coins"))
}

fn right_click(tab: BrowserTab, point: Point) {
  point_at(tab, point)
  tab.right_click(css("#map"))
}

test "only the main button removes" {
  tab = open_second_year()
  right_click(tab, layout.center(at(7, 1)))
  expect stock(tab) == (5, 11, "9 coins") and tab.is_disabled("Undo")
  player.click_tile(tab, 7, 1)
  expect stock(tab) == (4, 11, "9 coins")
}

test "only the main button begins or ends a road" {
  tab = open_second_year(tool: "Street")
  right_click(tab, layout.center(at(0, 6)))
  player.click_tile(tab, 3, 6)
  right_click(tab, layout.center(at(5, 6)))
  expect tab.is_disabled("Undo")
  player.click_tile(tab, 4, 6)
  expect stock(tab) == (5, 12, "8 coins")
}
