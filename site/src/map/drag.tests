// Drags on the map. stroke.tests tries many more, without a page.
import test_tabs { css }
import ../player {
  click_tile, drag, drag_along, glance, has_piece, hold_along, open_game, open_second_year,
  point_at, spot, text_of,
}
import ../rules/sketch { at }
import ./layout

with test_tabs

test "a drag lays a street, even over tiles that the pointer skipped" {
  tab = open_game()
  expect text_of(tab, "#coins") == "12 coins"
  drag(tab, [(3, 6), (6, 6)])
  expect tab.count(css(".surface.street")) == 7 and text_of(tab, "#coins") == "9 coins"
  expect tab.count(css(".surface[d='M 442.0 478.0 L 520.0 478.0']")) == 1

  // It meets the lane at a sharp angle.
  expect text_of(tab, ".sign.corner") == "190"
}

test "a drag around a ring lays it" {
  tab = open_game()
  drag(tab, [(3, 6), (3, 7), (3, 8), (2, 7), (3, 6)])
  expect glance(tab) == "8 coins, 8 pieces, 2 buildings"
}

test "water needs a bridge" {
  tab = open_game()
  drag(tab, [(6, 6), (8, 6)])
  expect text_of(tab, "#hint") == "Only a bridge can cross the water."
  tab.click("Bridge")
  drag(tab, [(6, 6), (8, 6)])
  expect tab.count(css(".surface.bridge")) == 2 and text_of(tab, "#coins") == "6 coins"
}

test "a road goes only as far as the coins do" {
  tab = open_game()
  tab.click("Bridge")
  drag(tab, [(5, 7), (10, 7)])
  expect tab.count(css(".surface.bridge")) == 4 and text_of(tab, "#coins") == "0 coins"
  expect tab.has_text(css("#hint"), "There aren't enough coins.")
}

test "a road's second click can be dragged on, or back along the road that was aimed" {
  (dragged, laid, coins) = each<(List<(Int, Int)>, Int, Str)>(
    ([(5, 6), (5, 7)], 3, "9 coins"),
    ([(5, 6), (5, 7), (5, 6)], 2, "10 coins"),
    ([(5, 6), (4, 6)], 1, "11 coins"),
    ([(5, 6), (5, 7), (5, 6), (4, 6)], 1, "11 coins"),
  )

  tab = open_game()
  click_tile(tab, 3, 6)
  drag(tab, dragged)
  expect glance(tab) == "{coins}, {4 + laid} pieces, 2 buildings"
  way = [at(3, 6), at(4, 6), at(5, 6), at(5, 7)]
  for i in 0..laid { expect has_piece(tab, way[i], way[i + 1]) }
}

test "dragging back to the start, or changing tools while aiming, builds nothing" {
  tab = open_game()
  drag(tab, [(3, 6), (4, 6), (3, 6)])
  click_tile(tab, 5, 6)
  tab.click("Ramp")
  point_at(tab, spot(1, 6))
  expect text_of(tab, "#coins") == "12 coins"
}

test "dragging back takes the road back, even over tiles that the pointer skipped" {
  tab = open_game()
  drag(tab, [(3, 6), (4, 6), (5, 6), (3, 6)])
  expect text_of(tab, "#coins") == "12 coins"
}

test "dragging back to the start removes nothing" {
  tab = open_game()
  tab.click("Remove")
  drag(tab, [(3, 4), (3, 5), (3, 4)])
  expect glance(tab) == "12 coins, 4 pieces, 2 buildings"
}

test "a straight drag from home and back, fast or slow, leaves nothing to undo" {
  set_time_limit(120s)
  (label, x, y) = each(("Street", 3, 8), ("Street", 4, 2), ("Street", 1, 5), ("Remove", 3, 2))
  (home, far) = (spot(3, 6), spot(x, y))
  tab = open_game()
  tab.click(label)
  for moves in [1, 60] {
    shares = List.filled_by(2 * moves + 1, i => F64((i - moves).abs()) / F64(moves))
    drag_along(tab, shares.map(share => far.toward(home, share)))
    expect glance(tab) == "12 coins, 4 pieces, 2 buildings" and tab.is_disabled("Undo")
  }
}

test "dragging along a road from its middle removes that road, and not the building at its end" {
  tab = open_game()
  (lane, nursery) = (spot(3, 5), spot(3, 4))
  tab.click("Remove")
  drag_along(tab, [lane.toward(nursery, 0.4), nursery])
  expect glance(tab) == "13 coins, 3 pieces, 2 buildings"
}

test "a drag with Remove from near a street's end starts at that end's tile" {
  end = each(at(3, 4), at(3, 6))
  tab = open_game()
  tab.click("Remove")
  expect has_piece(tab, at(3, 5), end)
  drag_along(tab, [spot(3, 5).plus(-8.0, 12.0), layout.center(end)])
  expect glance(tab) == "13 coins, 3 pieces, 2 buildings" and not has_piece(tab, at(3, 5), end)
}

test "a road behind a building can be dragged along, from its end or from where it's hidden" {
  tab = open_second_year()
  (behind, school) = (spot(6, 2), spot(5, 3))
  roof = school.plus(21.0, -31.0)
  for (from, to) in [(behind, school), (school, behind), (roof, school), (roof, behind)] {
    drag_along(tab, [from, to])
    expect glance(tab) == "10 coins, 10 pieces, 5 buildings"
    tab.click("Undo")
  }
}

test "a drag with Remove that reaches no other tile spares the building that it began on" {
  tab = open_game()
  tab.click("Remove")
  nursery = spot(3, 4)
  drag_along(tab, [nursery, nursery.plus(19.0, 28.0)])
  drag_along(tab, [nursery, nursery.plus(17.0, 25.0), nursery])
  expect glance(tab) == "12 coins, 4 pieces, 2 buildings" and tab.is_disabled("Undo")
}

test "a drag with Remove that leaves the map spares the building that it began on" {
  tab = open_second_year()
  drag_along(tab, [spot(9, 1), spot(9, 1).plus(0.0, -200.0)])
  expect glance(tab) == "9 coins, 11 pieces, 5 buildings" and tab.is_disabled("Undo")
}

test "a second finger doesn't steer a drag, and an interrupted one builds nothing" {
  tab = open_game()
  hold_along(tab, [spot(3, 6), spot(5, 6)], using: :finger)
  tab.finger_down(css("#map"), spot(0, 6).x, spot(0, 6).y, finger: 2)
  tab.finger_up(finger: 2)
  expect text_of(tab, "#coins") == "10 coins"
  tab.cancel_touch()
  expect text_of(tab, "#coins") == "12 coins"
}
