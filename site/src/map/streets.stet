// The roads, as they're drawn on the map.
import ../rules/bicycle
import ../rules/hex { Tile }
import ../rules/roads { Link, Road }
import ../rules/town { Town }
import ./layout { Point }

const ramp_swing = 9.0

// A point on the road, `share` of the way along. A ramp winds from side to side.
pub fn point_along(road: Road, from: Tile, to: Tile, share: F64) -> Point {
  (start, end) = (layout.center(from), layout.center(to))
  point = start.toward(end, share)
  if road != :ramp { return point }
  swing = (share * layout.full_turn).sin() * ramp_swing / start.distance(end)
  point.plus((start.y - end.y) * swing, (end.x - start.x) * swing)
}

pub fn course(road: Road, from: Tile, to: Tile) -> Text {
  pieces = if road == :ramp { 16 } else { 1 }
  layout.path_through(
    List.filled_by(pieces + 1, i => point_along(road, from, to, F64(i) / F64(pieces)))
  )
}

// All the edges are drawn before any surface, so that roads run into each other.
pub view Roads(town: Town, on.press_road: Link) {
  for link, road in town.roads {
    path = course(road, link.first, link.second)
    if road == :bridge {
      <path class="reflection" d={path} transform="translate(0 7)"/>
    }
    <path class="edge {road.name}" d={path} on.pointerdown={on.press_road(link)}/>
  }
  for link, road in town.roads {
    path = course(road, link.first, link.second)
    <path class="surface {road.name}" d={path} on.pointerdown={on.press_road(link)}/>
    if road == :bridge { <path class="planks" d={path}/> }
  }
  for link, road in town.roads {
    if road.steepness(link) > bicycle.gentle_grade {
      <path class="steep" d={course(road, link.first, link.second)} pathLength="10"/>
    }
  }
}
