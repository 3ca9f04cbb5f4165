// Finds room for the yellow signs, so that none covers another sign's number.
import ./layout { Point }

// From a yellow sign's middle to its points, and to the edge of their outline.
pub const diamond_radius = 16.0
const outlined_radius = diamond_radius + 1.0

// Three digits fit in a box of twice this size, even in a wide font.
const number_half_width = 12.0
const number_half_height = 6.5

// A sign that's this near to a corner is beside it. A tile is 78 wide.
const beside = 50.0

// The offsets from a corner at which its sign may stand if its wedge is taken, nearest first.
const offsets: List<(Int, Int)> = List
  .filled_by(33 * 33, i => (i % 33 * 5 - 80, i / 33 * 5 - 80))
  .sorted_by(((x, y)) => x * x + y * y)

// `tip` is where two roads meet, and `wedge` is the best place for their sign.
pub data SharpCorner { tip: Point, wedge: Point }

// The middles of a round sign's number and of its arrow.
pub data RoundSign { number: Point, arrow: Point }

// Whether a yellow sign would lie on any of a number, when signs are drawn `zoom` times as large.
fn covers(sign: Point, number: Point, zoom: F64) -> Bool {
  across = max((sign.x - number.x).abs() / zoom - number_half_width, 0.0)
  down = max((sign.y - number.y).abs() / zoom - number_half_height, 0.0)
  across + down < outlined_radius
}

fn is_clear(sign: Point, numbers: [Point], zoom: F64) -> Bool {
  numbers.all(number => not covers(sign, number, zoom))
}

// The yellow signs are drawn in this order, over the round ones.
pub fn place(corners: [SharpCorner], round_signs: [RoundSign], zoom: F64) -> List<Point> {
  claim every i, sign in result {
    (every round in round_signs { not covers(sign, round.number, zoom) })
      and every under in result[..i] { not covers(sign, under, zoom) }
  }

  numbers = round_signs.map(round => round.number)
  arrows = round_signs.map(round => round.arrow)
  var signs = List<Point>()
  for corner in corners {
    if is_clear(corner.wedge, numbers, zoom) and is_clear(corner.wedge, signs, zoom) {
      signs.push(corner.wedge)
      continue
    }

    // The corner shares a sign that's beside it, or else gets one as near as there's room.
    if signs.any(sign => sign.distance(corner.tip) <= beside) { continue }
    for (x, y) in offsets {
      spot = corner.tip.plus(F64(x), F64(y))
      if signs.any(sign => sign.distance(corner.tip) <= spot.distance(corner.tip)) { break }
      if is_clear(spot, numbers, zoom)
          and is_clear(spot, signs, zoom)
          and is_clear(spot, arrows, zoom) {
        signs.push(spot)
        break
      }
    }
  }

  signs
}
