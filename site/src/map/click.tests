// Clicks and taps on the map. buildings.tests clicks each part of every building's drawing.
import test_tabs { BrowserTab, css }
import ../player {
  click_point, click_tile, drag, drag_along, glance, has_piece, is_standing, open_game,
  open_oldest_save, open_on_touch_screen, open_second_year, point_at, spot, stands_at, text_of,
}
import ../rules/hex { Tile }
import ../rules/places { Place }
import ../rules/roads { Link, Road }
import ../rules/sketch { at, town_along }
import ../rules/town { Town }
import ./layout { Point }
import ./streets

with test_tabs

// The size of one of the screen's pixels, in the map's units.
fn pixel(tab: BrowserTab) -> F64 { layout.width / tab.bounding_box(css("#map")).width }

test "two clicks lay a street, and two on one tile lay nothing" {
  tab = open_game()
  click_tile(tab, 3, 6)
  click_tile(tab, 3, 6)
  point_at(tab, spot(5, 6))
  expect text_of(tab, "#coins") == "12 coins"
  click_tile(tab, 3, 6)
  click_tile(tab, 5, 6)
  point_at(tab, spot(1, 6))
  expect text_of(tab, "#coins") == "10 coins"
}

test "a click on the sky drops a half-drawn road, and the next click only begins another" {
  tab = open_game()
  click_tile(tab, 3, 6)
  expect tab.count(css(".anchor")) == 1
  click_point(tab, Point { x: 590.0, y: 10.0 })
  expect tab.count(css(".anchor")) == 0
  click_tile(tab, 5, 6)
  expect tab.attribute(css(".anchor"), "transform") == spot(5, 6).translation()
  expect glance(tab) == "12 coins, 4 pieces, 2 buildings" and tab.is_disabled("Undo")
}

test "a road tool starts from the ground behind a building" {
  tab = open_second_year(tool: "Street")
  click_point(tab, spot(5, 3).plus(20.0, -36.0))
  click_tile(tab, 5, 2)
  expect glance(tab) == "8 coins, 12 pieces, 5 buildings"
  expect tab.count(css(".surface[d='M 442.0 241.0 L 520.0 241.0']")) == 1
}

test "clicking a steep street's sign makes it a ramp, and removing that refunds it" {
  tab = open_game()
  sign = layout.midpoint(at(3, 5), at(4, 5))
  drag(tab, [(3, 5), (4, 5)])
  expect text_of(tab, ".sign.slope") == "170"
  tab.click("Ramp")
  click_point(tab, sign)
  expect tab.count(css(".sign.slope")) == 0 and text_of(tab, "#coins") == "9 coins"
  tab.click("Remove")
  click_point(tab, sign)
  expect tab.count(css(".surface")) == 4 and text_of(tab, "#coins") == "12 coins"
}

test "the sign on a cliff can be clicked, though it's far from any tile's center" {
  tab = open_oldest_save(town_along(1, "ne ne ne nw nw"))
  tab.click("Ramp")
  click_point(tab, layout.midpoint(at(4, 2), at(3, 1)))
  expect text_of(tab, ".sign.slope") == "230"
}

test "clicking a steep bridge's sign with the ramp says why that won't help" {
  tab = open_oldest_save(town_along(1, "ne ne ne ne ne e"))
  tab.click("Ramp")
  click_point(tab, layout.midpoint(at(6, 1), at(5, 1)))
  expect text_of(tab, "#hint") == "A bridge can't be a ramp. Cross where the bank is lower."
}

// README.md gives this as a limit. If it's mended, that line goes too.
test "on a phone, Ramp misses the edge of a round sign, and not its middle" {
  tab = open_on_touch_screen(390, 844)
  click_tile(tab, 3, 5, using: :finger)
  click_tile(tab, 4, 5, using: :finger)
  tab.click("Ramp")
  sign = layout.midpoint(at(3, 5), at(4, 5))
  click_point(tab, sign.plus(-7.0 * pixel(tab), 0.0), using: :finger)
  expect tab.count(css(".anchor")) == 1 and tab.count(css(".surface.ramp")) == 0
  tab.press("escape")
  click_point(tab, sign, using: :finger)
  expect tab.count(css(".surface.ramp")) == 1
}

test "clicking a roof removes the building, and not the road behind it" {
  tab = open_game()
  tab.click("Remove")
  click_point(tab, spot(3, 4).plus(-10.0, -30.0))
  expect glance(tab) == "12 coins, 4 pieces, 1 building"
}

test "a click on a school's wall, window or roof removes the school, and no road" {
  tab = open_second_year()
  for (place, tile, x, y) in [
    (Place.high_school, at(7, 1), 23.0, -14.0),
    (Place.high_school, at(7, 1), -20.0, -26.0),
    (Place.village_school, at(5, 3), 20.0, -18.0),
    (Place.village_school, at(5, 3), 21.0, -31.0),
  ] {
    click_point(tab, layout.center(tile).plus(x, y))
    expect glance(tab) == "9 coins, 11 pieces, 4 buildings" and not is_standing(tab, place)
    tab.click("Undo")
  }
}

test "a building's shadow and its name aren't part of it" {
  tab = open_second_year()
  click_point(tab, spot(7, 1).plus(23.0, -4.5))
  expect glance(tab) == "12 coins, 10 pieces, 5 buildings"

  // This street runs under the Village School's name.
  tab.click("Street")
  drag(tab, [(5, 2), (6, 2)])
  expect glance(tab) == "11 coins, 11 pieces, 5 buildings"
  tab.click("Remove")
  click_point(tab, spot(5, 3).plus(0.0, -64.0))
  expect glance(tab) == "12 coins, 10 pieces, 5 buildings"
}

test "the red ring on a building that can't be reached doesn't take the click" {
  var town = town_along(3, sketch.fine_directions(3) + " e")
  town.dig_up(Link(at(7, 3), at(8, 3)))
  tab = open_oldest_save(town)
  expect tab.attribute(css("#trouble"), "transform") == spot(8, 3).translation()
  tab.click("Remove")
  click_point(tab, spot(8, 3).plus(24.0, -9.0))
  expect not is_standing(tab, :high_school) and tab.count(css(".surface")) == town.roads.size
}

test "a round sign in front of a building takes the click, as large as it's drawn" {
  var town = Town(year: 2)
  town.build(:high_school, at(8, 2))
  sketch.lay(edit town, :street, [(7, 1), (8, 2), (8, 1)])
  tab = open_oldest_save(town)
  tab.click("Remove")

  // The round sign is at (19.5, -37.5).
  for (width, x, y, is_on_sign) in [
    (1440, 20.0, -30.0, true),
    (1440, -6.0, -34.0, false),
    (1440, 20.0, -17.0, false),
    (390, 20.0, -17.0, true),
    (390, -20.0, -17.0, false),
  ] {
    tab.resize(width, 900)
    click_point(tab, spot(8, 2).plus(x, y), using: :finger)
    expect glance(tab)
      == if is_on_sign {
        "27 coins, 1 piece, 1 building"
      } else {
        "26 coins, 2 pieces, 0 buildings"
      }

    expect (tab.count(css(".sign.slope")) == 0) == is_on_sign
    tab.click("Undo")
  }
}

test "a yellow sign in front of a building lets the click through" {
  var town = Town(year: 2)
  town.build(:high_school, at(9, 6))
  sketch.lay(edit town, :street, [(8, 5), (9, 6), (9, 5)])
  tab = open_oldest_save(town)
  expect tab.attribute(css(".sign.corner"), "transform") == "translate(754.0 446.0) scale(1)"
  tab.click("Remove")
  click_point(tab, Point { x: 748.0, y: 444.0 })
  expect glance(tab) == "26 coins, 2 pieces, 0 buildings"
}

test "a road beside a building can be clicked" {
  tab = open_second_year()
  click_point(tab, layout.midpoint(at(7, 1), at(8, 1)))
  expect glance(tab) == "12 coins, 10 pieces, 5 buildings" and tab.count(css(".surface.ramp")) == 1
}

test "a click on a street in plain view takes that piece, and no building or other piece" {
  tab = open_game()
  tab.click("Remove")
  for (tile, x, y, left) in [
    (at(3, 4), 9.0, 13.0, "13 coins, 3 pieces, 2 buildings"),
    (at(3, 2), -9.0, 15.0, "13 coins, 3 pieces, 2 buildings"),
    (at(3, 5), -8.0, 12.0, "13 coins, 3 pieces, 2 buildings"),
    // A tile's center stands for the whole tile.
    (at(3, 5), 0.0, 0.0, "14 coins, 2 pieces, 2 buildings"),
    (at(3, 4), 0.0, 0.0, "12 coins, 4 pieces, 1 building"),
  ] {
    click_point(tab, layout.center(tile).plus(x, y))
    expect glance(tab) == left
    tab.click("Undo")
  }
}

// The point that's `along` a piece as it's drawn, and `aside` from its middle line.
fn on_road(road: Road, from: Tile, to: Tile, along: F64, aside: F64) -> Point {
  share = along / layout.center(from).distance(layout.center(to))
  here = streets.point_along(road, from, to, share)
  ahead = streets.point_along(road, from, to, share + 0.01)
  scale = aside / here.distance(ahead)
  here.plus((here.y - ahead.y) * scale, (ahead.x - here.x) * scale)
}

test "a click on any part of any kind of road takes that piece alone, but for a tile's center" {
  set_time_limit(120s)

  // Each piece has a bend or a building at each end. At a sharp corner, roads cover each other.
  town = town_along(8, "ne e^ se e e se e ne high_school e home nw nw bakery ne")
  (road, one, other, half_width) = each(
    (Road.street, at(2, 4), at(2, 5), 9.0),
    (Road.ramp, at(3, 5), at(4, 5), 10.0),
    (Road.bridge, at(9, 6), at(8, 7), 11.0),
  )

  tab = open_oldest_save(town)
  tab.resize(2560, 1500)
  tab.click("Remove")
  expect glance(tab) == "48 coins, 12 pieces, 2 buildings"
  piece = css(".surface[d='{streets.course(road, min(one, other), max(one, other))}']")
  expect tab.count(piece) == 1
  for (from, to) in [(one, other), (other, one)] {
    for along in [13.5, 20.0, 30.0] {
      for aside in [1.0 - half_width, 0.0, half_width - 1.0] {
        point = on_road(road, from, to, along, aside)
        click_point(tab, point)
        expect (point, tab.count(piece), glance(tab))
          == (point, 0, "{48 + road.price} coins, 11 pieces, 2 buildings")
        tab.press("ctrl+z")
      }
    }

    click_point(tab, on_road(road, from, to, 9.0, 0.0))
    left = if town.place_at(from) is none {
      "10 pieces, 2 buildings"
    } else {
      "12 pieces, 1 building"
    }

    expect glance(tab).ends_with(", {left}")
    tab.press("ctrl+z")
  }
}

test "a click on a tile's bare ground takes its building, or else all its roads" {
  tab = open_game()
  tab.click("Remove")
  click_point(tab, spot(3, 4).plus(-25.0, 15.0))
  expect glance(tab) == "12 coins, 4 pieces, 1 building" and not is_standing(tab, :nursery)
  tab.click("Undo")
  click_point(tab, spot(3, 5).plus(25.0, 5.0))
  expect glance(tab) == "14 coins, 2 pieces, 2 buildings"
  expect not has_piece(tab, at(3, 5), at(3, 4)) and not has_piece(tab, at(3, 5), at(3, 6))
}

fn right_click(tab: BrowserTab, point: Point) {
  point_at(tab, point)
  tab.right_click(css("#map"))
}

test "only the main button removes" {
  tab = open_second_year()
  right_click(tab, spot(7, 1))
  expect glance(tab) == "9 coins, 11 pieces, 5 buildings" and tab.is_disabled("Undo")
  click_tile(tab, 7, 1)
  expect glance(tab) == "9 coins, 11 pieces, 4 buildings"
}

test "only the main button begins or ends a road" {
  tab = open_second_year(tool: "Street")
  right_click(tab, spot(0, 6))
  click_tile(tab, 3, 6)
  right_click(tab, spot(5, 6))
  expect tab.is_disabled("Undo")
  click_tile(tab, 4, 6)
  expect glance(tab) == "8 coins, 12 pieces, 5 buildings"
}

test "a right click on a building isn't held against the next press" {
  tab = open_second_year()
  right_click(tab, spot(7, 1).plus(23.0, -14.0))
  click_point(tab, layout.midpoint(at(7, 1), at(8, 1)))
  expect glance(tab) == "12 coins, 10 pieces, 5 buildings"
}

test "on a phone, a tap that slips takes the school, and a drag takes the street behind it" {
  set_time_limit(120s)
  tab = open_second_year()
  tab.resize(390, 844)
  for (place, touched, x, y) in [
    (Place.village_school, spot(5, 3).plus(20.0, -18.0), 0.0, -5.0 * pixel(tab)),
    (Place.village_school, spot(5, 3).plus(15.0, -28.0), -7.0, 12.0),
    (Place.high_school, spot(7, 1).plus(23.0, -14.0), 14.0, 0.0),
  ] {
    drag_along(tab, [touched, touched.plus(x, y)], using: :finger)
    expect glance(tab) == "9 coins, 11 pieces, 4 buildings" and not is_standing(tab, place)
    tab.press("ctrl+z")
  }

  drag_along(tab, [spot(5, 3).plus(21.0, -31.0), spot(5, 3)], using: :finger)
  expect glance(tab) == "10 coins, 10 pieces, 5 buildings"
}

test "on a phone, a tap that slips begins a road" {
  tab = open_on_touch_screen(390, 844)
  drag_along(tab, [spot(3, 6), spot(3, 6).plus(5.0 * pixel(tab), 0.0)], using: :finger)
  click_tile(tab, 5, 6, using: :finger)
  expect glance(tab) == "10 coins, 6 pieces, 2 buildings"
}

test "with any tool, a press is a click up to 12 units or 8 pixels, whichever is more" {
  set_time_limit(120s)

  // In the last window, 12 units are about 22 pixels.
  (width, height, pixels, is_click) = each(
    (390, 844, 8.0, true),
    (390, 844, 9.0, false),
    (2560, 1500, 21.0, true),
    (2560, 1500, 23.0, false),
  )

  tab = open_on_touch_screen(width, height)
  length = pixels * pixel(tab)
  drag_along(tab, [spot(3, 6), spot(3, 6).plus(0.0, length)], using: :finger)
  expect (tab.count(css(".anchor")) == 1) == is_click

  // A road's second tap and a building's tap are near the edge of a tile, and slip over it.
  if not is_click { click_tile(tab, 3, 6, using: :finger) }
  drag_along(tab, [spot(4, 6).plus(35.0, 0.0), spot(4, 6).plus(35.0 + length, 0.0)], using: :finger)
  expect text_of(tab, "#coins") == if is_click { "11 coins" } else { "10 coins" }
  tab.click("Move Nursery")
  drag_along(tab, [spot(0, 6).plus(35.0, 0.0), spot(0, 6).plus(35.0 + length, 0.0)], using: :finger)
  expect stands_at(tab, :nursery, if is_click { 0 } else { 1 }, 6)

  tab.click("Remove")
  drag_along(tab, [spot(3, 2), spot(3, 2).plus(0.0 - length, 0.0)], using: :finger)
  expect is_standing(tab, :village_school) == not is_click
}
