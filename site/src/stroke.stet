// Follows the pointer from a press to its release, to find the tiles that a tool is used on.
import ./map/layout { Point }
import ./rules/hex { Tile }
import ./rules/roads { Link }
import ./rules/tools { Tool }
import ./rules/town { Town }
import ./trail { Trail }

// A drag has to come this near a tile's center, so that clipping a corner doesn't count.
const drag_reach = 33.0
const road_reach = 18.0
const center_reach = 12.0

// A press is a click while it stays within either of these. The hair over 8 allows for rounding.
const click_units = 12.0
const click_pixels = 8.01

// What's drawn in front at the point that's pressed.
pub type Target = sign(Link) | building(Tile) | road(Link) | ground

// What a press has taken hold of. That decides what a click works on, and where a drag starts.
type Grip =
  // The tile that was pressed, or the path that a road's first click aimed at it.
  | tiles(List<Tile>)
  // A piece of road, by its middle or its sign. A drag keeps hold of it.
  | piece(Link)
  // A piece of road, near one end. A click works on the piece, and a drag starts from that end.
  | piece_end(Link)
  // A building that hides the middle of a piece of road. A drag may be meant for that piece.
  | building(site: Tile, hidden: Link)

// A stroke is a click until it has a trail, and any grip can be clicked or dragged.
pub type Stroke { began: Point, grip: Grip, trail: Trail? = none }

// Only Remove goes by what's drawn in front. Ramp looks for the middle of a road, and the other
// tools see just the tile. Returns none if there's nothing at this point to use the tool on.
pub fn begin(town: Town, tool: Tool, point: Point, target: Target = :ground) -> Stroke? {
  claim if result is some(click) { click.is_click_at(point) }

  // Remove, pressed on a building, has just that building's tile, and so takes no road.
  claim if tool == :bulldozer and target is :building(site) {
    result is some(click) and click.path(tool) == [site]
  }

  // Pressed on a road, it has just that piece, unless that's at a tile's center.
  claim if tool == :bulldozer and target is :road(link) {
    result is some(click) and match layout.tile_at(point, reach: 12.0) {
      some(tile) => click.path(tool) == [tile]
      none => click.path(tool) is [one, other] and Link(one, other) == link
    }
  }

  grip = match tool {
    :bulldozer => grip_to_remove(town, point, target)
    :road(:ramp) => grip_piece_or_tile(town, point)
    else => grip_tile(point)
  }

  Stroke { began: point, grip: try grip }
}

fn grip_to_remove(town: Town, point: Point, target: Target) -> Grip? {
  match target {
    :sign(link) => :piece(link)
    :building(site) => if road_at(town, point) is some(hidden) {
      :building(site, hidden)
    } else {
      :tiles([site])
    }
    :road(link) => grip_center(point) else grip_road(town, point, link)
    :ground => grip_center(point) else try grip_piece_or_tile(town, point)
  }
}

fn grip_road(town: Town, point: Point, link: Link) -> Grip {
  if road_at(town, point) == link { :piece(link) } else { :piece_end(link) }
}

fn grip_piece_or_tile(town: Town, point: Point) -> Grip? {
  if road_at(town, point) is some(link) { :piece(link) } else { grip_tile(point) }
}

fn grip_tile(point: Point) -> Grip? { :tiles([try layout.tile_at(point)]) }

// A tile's center stands for the whole tile, whichever road is drawn there.
fn grip_center(point: Point) -> Grip? { :tiles([try layout.tile_at(point, reach: center_reach)]) }

// The piece of road whose middle is nearest, if that's within reach.
fn road_at(town: Town, point: Point) -> Link? {
  town.roads.keys()
    .filter(link => middle(link).distance(point) <= road_reach)
    .min_by(link => middle(link).distance(point))
}

fn middle(link: Link) -> Point { layout.midpoint(link.first, link.second) }

// The second of two clicks carries on from the path that was aimed.
pub fn carry_on(take aimed: List<Tile>, point: Point) -> Stroke {
  claim result.is_click_at(point)

  Stroke { began: point, grip: :tiles(aimed) }
}

spec fn Stroke.is_click_at(self, point: Point) -> Bool {
  not @has_moved() and identical(@began, point)
}

fn Stroke.has_moved(self) -> Bool { @trail is not none }

// The tiles that the tool is used on if the stroke ends now.
pub fn Stroke.path(self, tool: Tool) -> List<Tile> {
  tiles = @trail?.path() else return @clicked_tiles()

  // Remove clears a path of one tile, which only a click may do.
  if tool == :bulldozer and tiles.size == 1 { [] } else { tiles }
}

pub proof fn a_drag_with_remove_spares_buildings(town: Town, drag: Stroke) {
  require drag.has_moved()
  claim identical(tools.apply(town, :bulldozer, drag.path(:bulldozer)).town.sites, town.sites)
}

// The tile that was pressed, if the pointer has stayed there.
pub fn Stroke.clicked_tile(self) -> Tile? {
  if not @has_moved() and @grip is :tiles([tile]) { tile } else { none }
}

fn Stroke.clicked_tiles(self) -> List<Tile> {
  match @grip {
    :tiles(tiles) => tiles
    :piece(link) => [@far_end(link), @near_end(link)]
    :piece_end(link) => [link.first, link.second]
    :building(site, _) => [site]
  }
}

fn Stroke.new_trail(self) -> Trail {
  tiles: List<Tile> = if @grip is :piece_end(link) { [@near_end(link)] } else { @clicked_tiles() }
  Trail(@began, tiles, holds_piece: @grip is :piece(_))
}

fn Stroke.near_end(self, link: Link) -> Tile {
  (first, second) = (layout.center(link.first), layout.center(link.second))
  if first.distance(@began) < second.distance(@began) { link.first } else { link.second }
}

fn Stroke.far_end(self, link: Link) -> Tile {
  if @near_end(link) == link.first { link.second } else { link.first }
}

// `pixel` is the size of one of the screen's pixels, in the map's units.
pub fn Stroke.move(edit self, point: Point, pixel: F64 = 1.0) {
  claim if old @stays_a_click(point, pixel) { identical(self, old self) } else { @has_moved() }

  @follow(point, pixel, layout.tile_at(point, reach: drag_reach))
}

pub fn Stroke.end(edit self, point: Point, pixel: F64 = 1.0) {
  claim if old @stays_a_click(point, pixel) { identical(self, old self) } else { @has_moved() }

  @follow(point, pixel, layout.tile_at(point))
}

// A hand that shakes a little hasn't begun a drag.
spec fn Stroke.stays_a_click(self, point: Point, pixel: F64) -> Bool {
  not @has_moved() and (point.distance(@began) <= 12.0 or point.distance(@began) <= 8.01 * pixel)
}

fn Stroke.is_near_start(self, point: Point, pixel: F64) -> Bool {
  point.distance(@began) <= click_units or point.distance(@began) <= click_pixels * pixel
}

// `tile` is the one that the pointer has reached, or none if it's between tiles.
fn Stroke.follow(edit self, point: Point, pixel: F64, tile: Tile?) {
  if not @has_moved() and @is_near_start(point, pixel) { return }

  @settle_hidden_road(point)
  var track = @trail.take() else @new_trail()
  track.move(point, tile, passed => @is_near_start(passed, pixel))
  @trail = track
}

// A drag along a hidden road is meant for that road, and starts again with hold of it. Once a drag
// has reached another tile, it's too late for that.
fn Stroke.settle_hidden_road(edit self, point: Point) {
  :building(site, hidden) = @grip else return
  if @trail is some(track) and track.path() != [site] {
    @grip = :tiles([site])
  } else if runs_along(hidden, @began, point) {
    self = Stroke { began: @began, grip: :piece(hidden) }
  }
}

// Roads meet at about 60°, so a move within 30° of one, either way, is along that one.
fn runs_along(link: Link, from: Point, to: Point) -> Bool {
  bearing = layout.center(link.first).degrees_to(layout.center(link.second))
  (from.degrees_to(to) - bearing).to_radians().sin().abs() <= 0.5
}
