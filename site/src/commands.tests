import test_tabs { BrowserTab, css }
import ./player {
  glance, hold_along, is_standing, open_game, open_second_year, point_at, spot, text_of,
}

with test_tabs

fn press_all(tab: BrowserTab, keys: Str) {
  for name in keys.words() { tab.press(name) }
}

test "the first year can be built with the keyboard alone" {
  tab = open_game()
  tab.press_in("Build Windmill", "enter")
  press_all(tab, "up up up up up up up enter")
  expect text_of(tab, "#whereabouts") == "Column 4, row 1: Windmill, height 5"
  press_all(tab, "enter down down enter")
  tab.press_in("Build Bakery", "enter")
  press_all(tab, "down left left enter enter right enter")
  player.expect_trip(tab, "8:10:59")
}

test "keys choose a tool, undo and redo" {
  tab = open_game()
  tab.focus(css("#map"))
  press_all(tab, "2 up enter right enter")
  expect tab.count(css(".surface.ramp")) == 1
  tab.press("ctrl+z")
  expect tab.count(css(".surface.ramp")) == 0
  tab.press("ctrl+shift+z")
  expect tab.count(css(".surface.ramp")) == 1
}

test "Enter works on the tile under the cursor, though the pointer is on a building" {
  tab = open_second_year()
  tab.focus(css("#map"))
  point_at(tab, spot(5, 3).plus(20.0, -36.0))
  expect text_of(tab, "#whereabouts").starts_with("Column 7, row 3")
  tab.press("enter")
  expect glance(tab) == "13 coins, 9 pieces, 5 buildings"
  for name in ["right", "up", "enter"] { tab.press(name) }
  expect glance(tab) == "13 coins, 9 pieces, 4 buildings" and not is_standing(tab, :high_school)
}

test "Escape drops a drag, and a building that's in hand" {
  tab = open_game()
  hold_along(tab, [spot(3, 6), spot(5, 6)])
  tab.press("escape")
  tab.pointer_up()
  expect text_of(tab, "#coins") == "12 coins"

  tab.click("Build Bakery")
  expect tab.count(css(".site")) == 6
  tab.press("escape")
  expect tab.count(css(".site")) == 0
}

test "the help opens and closes" {
  tab = open_game()
  tab.press("?")
  expect tab.is_visible("Corners") and tab.is_visible("Go back for more stars")
  expect tab.is_visible("Use a town again") and tab.has_text(css(".help"), "“Use this town” copies")
  tab.click("Back to town")
  expect not tab.is_visible("Corners")
}

test "keys lay two bridges and remove them, with a cursor that starts at home" {
  tab = open_game()
  tab.focus(css("#map"))
  press_all(tab, "3 right right right space right right space")
  expect tab.count(css(".surface.bridge")) == 2 and glance(tab) == "6 coins, 6 pieces, 2 buildings"
  press_all(tab, "4 left space")
  expect tab.count(css(".surface.bridge")) == 0 and glance(tab) == "12 coins, 4 pieces, 2 buildings"
}
