// The tool in hand. What it does on the map is in map/click.tests and map/drag.tests.
import test_tabs { BrowserTab, css }
import ./player { click_all, click_tile, glance, open_game, open_oldest_save, text_of }
import ./rules/sketch { at, fine_town }
import ./rules/town { Town }

with test_tabs

fn tool_in_hand(tab: BrowserTab) -> Text {
  ["Street", "Ramp", "Bridge", "Remove"]
    .filter(label => tab.attribute(label, "aria-pressed") == "true")
    .join(" | ")
}

test "finishing a year or starting again picks Street, and other changes of town keep the tool" {
  set_time_limit(120s)
  tab = open_oldest_save(fine_town(1))
  click_all(tab, ["Remove", "On to year 2"])
  expect tool_in_hand(tab) == "Street"

  tab.click("Remove")
  for label in ["Go back to year 1", "Use this town", "Return to the present", "Undo", "Redo"] {
    if label is "Go back to year 1" | "Use this town" { tab.click("Album") }
    tab.click(label)
    expect (label, tool_in_hand(tab)) == (label, "Remove")
  }

  click_all(tab, ["Album", "Start a new town", "Start again"])
  expect tool_in_hand(tab) == "Street"
}

test "pressing Build a second time puts the building down, and picks Street" {
  tab = open_game()
  click_all(tab, ["Remove", "Build Bakery"])
  expect tab.count(css(".site")) == 6
  tab.click("Build Bakery")
  expect tab.count(css(".site")) == 0 and tool_in_hand(tab) == "Street"
}

test "only the glowing tiles take a building, and a miss leaves it in hand" {
  tab = open_game()
  tab.click("Build Bakery")

  // Seven tiles are beside the wheat, but one of them is next to the nursery.
  expect tab.count(css(".site")) == 6
  click_tile(tab, 5, 7)
  expect text_of(tab, "#hint") == "Not there. The Bakery needs open land beside the wheat."
  click_tile(tab, 2, 4)
  expect text_of(tab, "#hint") == "That's too close. Leave a tile between buildings."
  click_tile(tab, 1, 6)
  expect tab.count(css(".site")) == 0

  tab.click("Move Bakery")
  click_tile(tab, 0, 6)
  expect tab.attribute(css("[data-place=bakery]"), "transform") == "translate(52.0 471.0)"
}

test "an outgrown school fades, and the hint says when it's in the way" {
  var town = Town(year: 8)
  town.build(:village_school, at(8, 8))
  tab = open_oldest_save(town)
  expect tab.attribute(css("[data-place=village_school]"), "opacity") == "0.55"
  tab.click("Build Circus")
  expect tab.has_text(css("#hint"), "There's no room on the island.")
  tab.click("Remove")
  click_tile(tab, 8, 8)
  tab.click("Build Circus")
  expect tab.count(css(".site")) == 3
}

test "a building in hand is put down when the year changes" {
  tab = open_oldest_save(fine_town(1))
  tab.click("Move Bakery")
  tab.click("On to year 2")
  expect tab.count(css(".site")) == 0
  for step in ["Undo", "Redo"] {
    tab.click("Move Bakery")
    expect tab.count(css(".site")) > 0
    tab.click(step)
    expect tab.count(css(".site")) == 0
  }
}

test "a building in hand is put down when another tab starts a town that has no use for it" {
  one = open_oldest_save(fine_town(8))
  one.click("Move Observatory")
  other = open_game()
  click_all(other, ["Album", "Start a new town", "Start again"])
  click_tile(one, 11, 0)
  expect glance(one) == "12 coins, 4 pieces, 2 buildings"
}
