// The roads, and the signs that give their weight limits.
import viewport
import ../rules/bicycle
import ../rules/hex { Heading, Tile }
import ../rules/roads { Link, Road }
import ../rules/town { Town }
import ./layout { Point }
import ./signposts { RoundSign, SharpCorner }

const ramp_swing = 9.0
const sign_radius = 14.0
const phone_zoom = 1.6

// A point on the road, `share` of the way along. A ramp winds from side to side.
pub fn point_along(road: Road, from: Tile, to: Tile, share: F64) -> Point {
  (start, end) = (layout.center(from), layout.center(to))
  point = start.toward(end, share)
  if road != :ramp { return point }
  swing = (share * layout.full_turn).sin() * ramp_swing / start.distance(end)
  point.plus((start.y - end.y) * swing, (end.x - start.x) * swing)
}

pub fn course(road: Road, from: Tile, to: Tile) -> Text {
  pieces = if road == :ramp { 16 } else { 1 }
  layout.path_through(
    List.filled_by(pieces + 1, i => point_along(road, from, to, F64(i) / F64(pieces)))
  )
}

// All the edges are drawn before any surface, so that roads run into each other.
pub view Roads(town: Town, on.press_road: Link) {
  for link, road in town.roads {
    path = course(road, link.first, link.second)
    if road == :bridge {
      <path class="reflection" d={path} transform="translate(0 7)"/>
    }
    <path class="edge {road.name}" d={path} on.pointerdown={on.press_road(link)}/>
  }
  for link, road in town.roads {
    path = course(road, link.first, link.second)
    <path class="surface {road.name}" d={path} on.pointerdown={on.press_road(link)}/>
    if road == :bridge { <path class="planks" d={path}/> }
  }
  for link, road in town.roads {
    if road.steepness(link) > bicycle.gentle_grade {
      <path class="steep" d={course(road, link.first, link.second)} pathLength="10"/>
    }
  }
}

// A slope's sign has an arrow that points uphill, at `degrees` clockwise from the east.
data Sign { at: Point, kg: Int, degrees: F64 = 0.0 }

fn slope_signs(town: Town) -> Map<Link, Sign> {
  var signs = Map<Link, Sign>()
  for link, road in town.roads {
    kg = bicycle.climb_limit(road.steepness(link)) else continue
    at = layout.midpoint(link.first, link.second)
    top = if road.grade(link.first, link.second) > 0 { link.second } else { link.first }
    signs[link] = Sign { at, kg, degrees: at.degrees_to(layout.center(top)) }
  }

  signs
}

// A sign belongs in the wedge between two roads that leave a tile by neighboring sides. The three
// corners of a triangle share its middle.
fn sharp_corners(town: Town) -> List<SharpCorner> {
  var corners = List<SharpCorner>()
  for tile in 0..hex.tile_count {
    for side, heading in Heading.all {
      one = hex.neighbor(tile, heading) else continue
      other = hex.neighbor(tile, Heading.all[(side + 1) % 6]) else continue
      if town.roads.has(Link(tile, one)) and town.roads.has(Link(tile, other)) {
        tip = layout.center(tile)
        depth = if town.roads.has(Link(one, other)) { 2.0 / 3.0 } else { 0.52 }
        corners.push(SharpCorner { tip, wedge: tip.toward(layout.midpoint(one, other), depth) })
      }
    }
  }

  corners
}

fn corner_signs(town: Town, zoom: F64 = 1.0) -> List<Sign> {
  kg = bicycle.corner_limit(:sharp) else return []
  round_signs = slope_signs(town)
    .values()
    .map(sign => RoundSign { number: sign.at, arrow: sign.at.ahead(sign.degrees, 16.0 * zoom) })

  signposts.place(sharp_corners(town), round_signs, zoom).map(at => Sign { at, kg })
}

pub view Signs(town: Town, on.press_sign: Link) {
  live zoom = if min(viewport.width, viewport.height) <= 520 { phone_zoom } else { 1.0 }

  for link, sign in slope_signs(town) {
    <g
      class="sign slope"
      transform="{sign.at.translation()} scale({@zoom})"
      on.pointerdown={on.press_sign(link)}
    >
      <path d="M 23 0 L 10 -10 V 10 Z" transform="rotate({sign.degrees})"/>
      <circle r={sign_radius}/>
      <text y="4">"{sign.kg}"</text>
    </g>
  }
  for i, sign in corner_signs(town, zoom: @zoom) key i {
    r = signposts.diamond_radius
    <g class="sign corner" transform="{sign.at.translation()} scale({@zoom})">
      <path d="M 0 {-r} L {r} 0 L 0 {r} L {-r} 0 Z"/>
      <text y="4">"{sign.kg}"</text>
    </g>
  }
}
