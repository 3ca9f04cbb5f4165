// Undo and Redo, in one tab and in two.
import test_tabs
import ./player { drag, open_game, text_of }

with test_tabs

test "a whole drag is undone at once, and one that built nothing isn't a step" {
  tab = open_game()
  drag(tab, [(3, 6), (4, 6), (5, 6)])
  drag(tab, [(6, 6), (7, 6)])
  tab.click("Undo")
  expect text_of(tab, "#coins") == "12 coins" and tab.is_disabled("Undo")
  tab.click("Redo")
  expect text_of(tab, "#coins") == "10 coins" and tab.is_disabled("Redo")
}

test "two tabs build one town, even in the middle of a drag, and can't undo each other's work" {
  (one, other) = (open_game(), open_game())
  player.hold_along(one, [player.spot(3, 6), player.spot(4, 6)])
  drag(other, [(3, 6), (1, 6)])
  one.pointer_up()
  expect (text_of(one, "#coins"), text_of(other, "#coins")) == ("9 coins", "9 coins")
  expect other.is_disabled("Undo")
}
