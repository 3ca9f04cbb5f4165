// The signs that give weight limits. A steep road has a round one on its middle. A sharp corner has
// a yellow one, wherever there's room for it not to cover another sign's number.
import viewport
import ../rules/bicycle
import ../rules/hex { Heading }
import ../rules/roads { Link }
import ../rules/town { Town }
import ./layout { Point }

const phone_zoom = 1.6

// From a round sign's middle to its rim, and to the parts of its arrow, which sticks out behind it.
const round_radius = 14.0
const arrow_base = 10.0
const arrow_middle = 16.0
const arrow_tip = 23.0

// From a yellow sign's middle to its points, and to the edge of their outline.
const diamond_radius = 16.0
const outlined_radius = diamond_radius + 1.0

// Three digits fit in a box of twice this size, even in a wide font.
const number_half_width = 12.0
const number_half_height = 6.5

// A sign that's this near to a corner is beside it. A tile is 78 wide.
const beside = 50.0

// The offsets from a corner at which its sign may stand if its wedge is taken, nearest first.
const offsets: List<(Int, Int)> = List
  .filled_by(33 * 33, i => (i % 33 * 5 - 80, i / 33 * 5 - 80))
  .sorted_by(((x, y)) => x * x + y * y)

// A round sign's arrow points uphill, at `degrees` clockwise from the east.
data RoundSign { at: Point, kg: Int, degrees: F64 }

data YellowSign { at: Point, kg: Int }

// `tip` is where two roads meet, and `wedge` is the best place for their sign.
data SharpCorner { tip: Point, wedge: Point }

fn slope_signs(town: Town) -> Map<Link, RoundSign> {
  var signs = Map<Link, RoundSign>()
  for link, road in town.roads {
    kg = bicycle.climb_limit(road.steepness(link)) else continue
    at = layout.midpoint(link.first, link.second)
    top = if road.grade(link.first, link.second) > 0 { link.second } else { link.first }
    signs[link] = RoundSign { at, kg, degrees: at.degrees_to(layout.center(top)) }
  }

  signs
}

// A sign belongs in the wedge between two roads that leave a tile by neighboring sides. The three
// corners of a triangle share its middle.
fn sharp_corners(town: Town) -> List<SharpCorner> {
  var corners = List<SharpCorner>()
  for tile in 0..hex.tile_count {
    for side, heading in Heading.all {
      one = hex.neighbor(tile, heading) else continue
      other = hex.neighbor(tile, Heading.all[(side + 1) % 6]) else continue
      if town.roads.has(Link(tile, one)) and town.roads.has(Link(tile, other)) {
        tip = layout.center(tile)
        depth = if town.roads.has(Link(one, other)) { 2.0 / 3.0 } else { 0.52 }
        corners.push(SharpCorner { tip, wedge: tip.toward(layout.midpoint(one, other), depth) })
      }
    }
  }

  corners
}

fn corner_signs(town: Town, zoom: F64 = 1.0) -> List<YellowSign> {
  kg = bicycle.corner_limit(:sharp) else return []
  place(sharp_corners(town), slope_signs(town).values(), zoom).map(at => YellowSign { at, kg })
}

// Whether a yellow sign would lie on any of a number, when signs are drawn `zoom` times as large.
fn covers(sign: Point, number: Point, zoom: F64) -> Bool {
  across = max((sign.x - number.x).abs() / zoom - number_half_width, 0.0)
  down = max((sign.y - number.y).abs() / zoom - number_half_height, 0.0)
  across + down < outlined_radius
}

fn is_clear(sign: Point, numbers: [Point], zoom: F64) -> Bool {
  numbers.all(number => not covers(sign, number, zoom))
}

// The yellow signs are drawn in this order, over the round ones.
fn place(corners: [SharpCorner], round_signs: [RoundSign], zoom: F64) -> List<Point> {
  claim every i, sign in result {
    (every round in round_signs { not covers(sign, round.at, zoom) })
      and every under in result[..i] { not covers(sign, under, zoom) }
  }

  numbers = round_signs.map(round => round.at)
  arrows = round_signs.map(round => round.at.ahead(round.degrees, arrow_middle * zoom))
  var signs = List<Point>()
  for corner in corners {
    if is_clear(corner.wedge, numbers, zoom) and is_clear(corner.wedge, signs, zoom) {
      signs.push(corner.wedge)
      continue
    }

    // The corner shares a sign that's beside it, or else gets one as near as there's room.
    if signs.any(sign => sign.distance(corner.tip) <= beside) { continue }
    for (x, y) in offsets {
      spot = corner.tip.plus(F64(x), F64(y))
      if signs.any(sign => sign.distance(corner.tip) <= spot.distance(corner.tip)) { break }
      if is_clear(spot, numbers, zoom)
          and is_clear(spot, signs, zoom)
          and is_clear(spot, arrows, zoom) {
        signs.push(spot)
        break
      }
    }
  }

  signs
}

pub view Signs(town: Town, on.press_sign: Link) {
  live zoom = if min(viewport.width, viewport.height) <= 520 { phone_zoom } else { 1.0 }

  for link, sign in slope_signs(town) {
    <g
      class="sign slope"
      transform="{sign.at.translation()} scale({@zoom})"
      on.pointerdown={on.press_sign(link)}
    >
      <path d="M {arrow_tip} 0 L {arrow_base} -10 V 10 Z" transform="rotate({sign.degrees})"/>
      <circle r={round_radius}/>
      <text y="4">"{sign.kg}"</text>
    </g>
  }
  for i, sign in corner_signs(town, zoom: @zoom) key i {
    r = diamond_radius
    <g class="sign corner" transform="{sign.at.translation()} scale({@zoom})">
      <path d="M 0 {-r} L {r} 0 L 0 {r} L {-r} 0 Z"/>
      <text y="4">"{sign.kg}"</text>
    </g>
  }
}
