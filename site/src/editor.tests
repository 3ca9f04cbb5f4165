import test_tabs { BrowserTab, css }
import ./player {
  click_point, click_tile, drag, drag_along, glance, open_game, point_at, spot, text_of,
}
import ./rules/sketch { at }

with test_tabs

test "a drag lays a street, even over tiles that the pointer skipped" {
  tab = open_game()
  expect text_of(tab, "#coins") == "12 coins"
  drag(tab, [(3, 6), (6, 6)])
  expect tab.count(css(".surface.street")) == 7 and text_of(tab, "#coins") == "9 coins"
  expect tab.count(css(".surface[d='M 442.0 478.0 L 520.0 478.0']")) == 1

  // It meets the lane at a sharp angle.
  expect text_of(tab, ".sign.corner") == "190"
}

test "two clicks lay a street, and two on one tile lay nothing" {
  tab = open_game()
  click_tile(tab, 3, 6)
  click_tile(tab, 3, 6)
  point_at(tab, spot(5, 6))
  expect text_of(tab, "#coins") == "12 coins"
  click_tile(tab, 3, 6)
  click_tile(tab, 5, 6)
  point_at(tab, spot(1, 6))
  expect text_of(tab, "#coins") == "10 coins"
}

test "dragging back to the start, or changing tools while aiming, builds nothing" {
  tab = open_game()
  drag(tab, [(3, 6), (4, 6), (3, 6)])
  click_tile(tab, 5, 6)
  tab.click("Ramp")
  point_at(tab, spot(1, 6))
  expect text_of(tab, "#coins") == "12 coins"
}

test "dragging back takes the road back, even over tiles that the pointer skipped" {
  tab = open_game()
  drag(tab, [(3, 6), (4, 6), (5, 6), (3, 6)])
  expect text_of(tab, "#coins") == "12 coins"
}

test "water needs a bridge" {
  tab = open_game()
  drag(tab, [(6, 6), (8, 6)])
  expect text_of(tab, "#hint") == "Only a bridge can cross the water."
  tab.click("Bridge")
  drag(tab, [(6, 6), (8, 6)])
  expect tab.count(css(".surface.bridge")) == 2 and text_of(tab, "#coins") == "6 coins"
}

test "clicking a steep bridge's sign with the ramp says why that won't help" {
  tab = player.open_oldest_save(sketch.town_along(1, "ne ne ne ne ne e"))
  tab.click("Ramp")
  click_point(tab, layout.midpoint(at(6, 1), at(5, 1)))
  expect text_of(tab, "#hint") == "A bridge can't be a ramp. Cross where the bank is lower."
}

test "a road goes only as far as the coins do" {
  tab = open_game()
  tab.click("Bridge")
  drag(tab, [(5, 7), (10, 7)])
  expect tab.count(css(".surface.bridge")) == 4 and text_of(tab, "#coins") == "0 coins"
  expect tab.has_text(css("#hint"), "There aren't enough coins.")
}

test "clicking a steep street's sign makes it a ramp, and removing that refunds it" {
  tab = open_game()
  sign = layout.midpoint(at(3, 5), at(4, 5))
  drag(tab, [(3, 5), (4, 5)])
  expect text_of(tab, ".sign.slope") == "170"
  tab.click("Ramp")
  click_point(tab, sign)
  expect tab.count(css(".sign.slope")) == 0 and text_of(tab, "#coins") == "9 coins"
  tab.click("Remove")
  click_point(tab, sign)
  expect tab.count(css(".surface")) == 4 and text_of(tab, "#coins") == "12 coins"
}

test "the sign on a cliff can be clicked, though it's far from any tile's center" {
  tab = player.open_oldest_save(sketch.town_along(1, "ne ne ne nw nw"))
  tab.click("Ramp")
  click_point(tab, layout.midpoint(at(4, 2), at(3, 1)))
  expect text_of(tab, ".sign.slope") == "230"
}

test "clicking a roof removes the building, and not the road behind it" {
  tab = open_game()
  tab.click("Remove")
  click_point(tab, spot(3, 4).plus(-10.0, -30.0))
  expect glance(tab) == "12 coins, 4 pieces, 1 building"
}

test "dragging along a road from its middle removes that road, and not the building at its end" {
  tab = open_game()
  (lane, nursery) = (spot(3, 5), spot(3, 4))
  tab.click("Remove")
  drag_along(tab, [lane.toward(nursery, 0.4), nursery])
  expect glance(tab) == "13 coins, 3 pieces, 2 buildings"
}

test "dragging back to the start removes nothing" {
  tab = open_game()
  tab.click("Remove")
  drag(tab, [(3, 4), (3, 5), (3, 4)])
  expect glance(tab) == "12 coins, 4 pieces, 2 buildings"
}

test "a second finger doesn't steer a drag, and an interrupted one builds nothing" {
  tab = open_game()
  player.hold_along(tab, [spot(3, 6), spot(5, 6)], using: :finger)
  tab.finger_down(css("#map"), spot(0, 6).x, spot(0, 6).y, finger: 2)
  tab.finger_up(finger: 2)
  expect text_of(tab, "#coins") == "10 coins"
  tab.cancel_touch()
  expect text_of(tab, "#coins") == "12 coins"
}

test "a straight drag from home and back, fast or slow, leaves nothing to undo" {
  set_time_limit(120s)
  (label, x, y) = each(("Street", 3, 8), ("Street", 4, 2), ("Street", 1, 5), ("Remove", 3, 2))
  (home, far) = (spot(3, 6), spot(x, y))
  tab = open_game()
  tab.click(label)
  for moves in [1, 60] {
    shares = List.filled_by(2 * moves + 1, i => F64((i - moves).abs()) / F64(moves))
    drag_along(tab, shares.map(share => far.toward(home, share)))
    expect glance(tab) == "12 coins, 4 pieces, 2 buildings" and tab.is_disabled("Undo")
  }
}

test "a drag around a ring lays it" {
  tab = open_game()
  drag(tab, [(3, 6), (3, 7), (3, 8), (2, 7), (3, 6)])
  expect glance(tab) == "8 coins, 8 pieces, 2 buildings"
}

fn tool_in_hand(tab: BrowserTab) -> Text {
  ["Street", "Ramp", "Bridge", "Remove"]
    .filter(label => tab.attribute(label, "aria-pressed") == "true")
    .join(" | ")
}

test "finishing a year or starting again picks Street, and other changes of town keep the tool" {
  set_time_limit(120s)
  tab = player.open_oldest_save(sketch.fine_town(1))
  player.click_all(tab, ["Remove", "On to year 2"])
  expect tool_in_hand(tab) == "Street"

  tab.click("Remove")
  for label in ["Go back to year 1", "Use this town", "Return to the present", "Undo", "Redo"] {
    if label is "Go back to year 1" | "Use this town" { tab.click("Album") }
    tab.click(label)
    expect (label, tool_in_hand(tab)) == (label, "Remove")
  }

  player.click_all(tab, ["Album", "Start a new town", "Start again"])
  expect tool_in_hand(tab) == "Street"
}

test "pressing Build a second time puts the building down, and picks Street" {
  tab = open_game()
  player.click_all(tab, ["Remove", "Build Bakery"])
  expect tab.count(css(".site")) == 6
  tab.click("Build Bakery")
  expect tab.count(css(".site")) == 0 and tool_in_hand(tab) == "Street"
}
