// Where things are in the picture of the valley, which is seen from above and from the south.
import ../rules/hex { Tile }
import ../rules/valley

pub const width = 1080.0
pub const height = 716.0

// From a tile's center to its sides, and to its top and bottom points.
pub const half_width = 39.0
pub const half_height = 38.0
pub const terrace_height = 9.0

pub const full_turn = 6.283185307179586

const origin = Point { x: 52.0, y: 136.0 }

pub data Point { x: F64, y: F64 }

pub fn Point.plus(self, x: F64, y: F64) -> Point { Point { x: @x + x, y: @y + y } }

pub fn Point.toward(self, other: Point, share: F64) -> Point {
  @plus((other.x - @x) * share, (other.y - @y) * share)
}

pub fn Point.distance(self, other: Point) -> F64 { (other.x - @x).hypot(other.y - @y) }

// How far along the line from one point to another this one is. That's 0 at the first, and 1 at the
// second.
pub fn Point.share_along(self, from: Point, to: Point) -> F64 {
  (x, y) = (to.x - from.x, to.y - from.y)
  if from == to { 0.0 } else { ((@x - from.x) * x + (@y - from.y) * y) / (x * x + y * y) }
}

// How far this point is to the right of that line, whose two points have to differ.
pub fn Point.aside_from(self, from: Point, to: Point) -> F64 {
  ((@y - from.y) * (to.x - from.x) - (@x - from.x) * (to.y - from.y)) / from.distance(to)
}

pub fn Point.degrees_to(self, other: Point) -> F64 {
  (other.y - @y).atan2(other.x - @x).to_degrees().round()
}

// The point that's this far away, at `degrees` clockwise from the east.
pub fn Point.ahead(self, degrees: F64, distance: F64) -> Point {
  @plus(distance * degrees.to_radians().cos(), distance * degrees.to_radians().sin())
}

// The point as it's written in a path.
pub fn Point.xy(self) -> Text { "{@x.to_fixed(1)} {@y.to_fixed(1)}" }

pub fn Point.translation(self) -> Text { "translate({@xy()})" }

pub fn center(tile: Tile) -> Point {
  origin.plus(
    F64(2 * hex.column(tile) + hex.row(tile) % 2) * half_width,
    F64(hex.row(tile)) * 1.5 * half_height - F64(valley.height(tile)) * terrace_height,
  )
}

pub fn midpoint(from: Tile, to: Tile) -> Point { center(from).toward(center(to), 0.5) }

pub fn path_through(points: [Point]) -> Text { "M " + points.map(point => point.xy()).join(" L ") }

// The tile whose center is nearest, if that's within reach.
pub fn tile_at(point: Point, reach: F64 = 46.0) -> Tile? {
  var nearest: Tile = 0
  for tile in 0..hex.tile_count {
    if center(tile).distance(point) < center(nearest).distance(point) { nearest = tile }
  }

  if center(nearest).distance(point) <= reach { nearest } else { none }
}
