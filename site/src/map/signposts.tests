import random
import test_tabs { css }
import ../player
import ../rules/hex { Tile }
import ../rules/roads { Road }
import ../rules/sketch { town_along }

test "a steep street has a sign, which a ramp relaxes or removes" {
  expect slope_signs(town_along(1, "ne e")).values()
    == [RoundSign { at: Point { x: 364.0, y: 412.0 }, kg: 170, degrees: -13.0 }]
  expect slope_signs(town_along(1, "ne e^")).is_empty()
  expect slope_signs(town_along(1, "ne ne ne nw nw")).values().map(sign => sign.kg) == [90]
  expect slope_signs(town_along(1, "ne ne ne nw nw^")).values().map(sign => sign.kg) == [230]
}

test "a sharp corner has a sign, and a bend doesn't" {
  expect corner_signs(town_along(1, "e nw")).map(sign => sign.kg) == [190]
  expect corner_signs(town_along(1, "w nw")).is_empty()
}

// All of the last year's coins go on roads around one tile, with some of the pieces left out.
fn crowded_town(middle: Tile, seed: u32) -> Town {
  var dice = random.new(seed), town = Town(year: 8)
  gaps = dice.below(4)
  for from in List<Tile>
      .filled_by(hex.tile_count, i => i)
      .sorted_by(tile => hex.distance(tile, middle)) {
    for to in hex.neighbors(from).filter(tile => tile > from) {
      road = Road.all.first_where(road => road.misfit(Link(from, to)) is none) else continue
      if dice.below(6) >= gaps and road.price <= town.coins() { town.lay(Link(from, to), road) }
    }
  }

  town
}

// Where each pair of roads meets at 120 degrees, which is when their other ends touch.
fn sharp_tips(town: Town) -> List<Point> {
  var tips = List<Point>()
  for tile in 0..hex.tile_count {
    ends = hex.neighbors(tile).filter(next => town.roads.has(Link(tile, next)))
    if ends.any(one => ends.any(other => hex.distance(one, other) == 1)) {
      tips.push(layout.center(tile))
    }
  }

  tips
}

// Tries the points of the number one by one against the diamond.
fn lies_on(diamond: Point, radius: F64, number: Point, half_width: F64, half_height: F64) -> Bool {
  for across in -6..=6 {
    for down in -3..=3 {
      point = number.plus(half_width * F64(across) / 6.0, half_height * F64(down) / 3.0)
      if (point.x - diamond.x).abs() + (point.y - diamond.y).abs() < radius { return true }
    }
  }

  false
}

test "in a crowded town, each sharp corner has a sign beside it, and none covers a number" (
  middle: Tile,
  seed: u32,
  is_phone: Bool,
) {
  set_time_limit(120s)
  (zoom, reach) = if is_phone { (1.6, 80.0) } else { (1.0, 50.0) }
  town = crowded_town(middle, seed)
  yellow = corner_signs(town, zoom: zoom).map(sign => sign.at)
  numbers = yellow + slope_signs(town).values().map(sign => sign.at)
  for tip in sharp_tips(town) { expect yellow.any(sign => sign.distance(tip) <= reach) }
  for i, sign in yellow {
    for j, number in numbers {
      expect i == j or not lies_on(sign, 16.9 * zoom, number, 12.0 * zoom, 6.0 * zoom)
    }
  }
}

test "a triangle of streets has one sign, in its middle" {
  expect corner_signs(town_along(1, "e nw sw")).map(sign => sign.at.xy()) == ["325.0 459.0"]
}

test "on the page, a knot of streets leaves every number to be read" with test_tabs {
  set_time_limit(120s)
  tab = player.open_game()
  player.drag(tab, [(3, 6), (4, 6), (3, 5), (4, 5), (4, 4), (3, 4)])
  for (width, height) in [(1440, 900), (390, 800), (844, 390)] {
    tab.resize(width, height)
    expect player.text_of(tab, ".sign text") == "170 | 170 | 190 | 190 | 190"
    diamonds = tab.bounding_boxes(css(".corner path"))
    middles = diamonds.map(box => Point { x: box.x + box.width / 2.0, y: box.y + box.height / 2.0 })
    for i, diamond in diamonds {
      for j, box in tab.bounding_boxes(css(".sign text")) {
        number = Point { x: box.x + box.width / 2.0, y: box.y + box.height / 2.0 }
        expect j == i + 2
          or not lies_on(middles[i], diamond.width / 2.0, number, box.width / 2.0, box.height / 2.0)
      }
    }

    map = tab.bounding_box(css("#map"))
    scale = layout.width / map.width
    signs =
      middles.map(middle => Point { x: (middle.x - map.x) * scale, y: (middle.y - map.y) * scale })
    for (x, y) in [(3, 6), (4, 6), (3, 5), (4, 5), (3, 4)] {
      expect signs.any(sign => sign.distance(player.spot(x, y)) <= 50.0)
    }
  }
}
