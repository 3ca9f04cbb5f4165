// Follows the pointer from a press to its release, to find the tiles that a tool is used on.
import ./map/layout { Point }
import ./rules/hex { Tile }
import ./rules/roads { Link }
import ./rules/tools { Tool }
import ./rules/town { Town }
import ./trail { Trail }

// A drag has to come this near a tile's center, so that clipping a corner doesn't count.
const drag_reach = 33.0
const road_reach = 18.0
const center_reach = 12.0

// A press is a click while it stays within either of these. The hair over 8 allows for rounding.
const click_units = 12.0
const click_pixels = 8.01

// What's drawn in front at the point that's pressed.
pub type Target = sign(Link) | building(Tile) | road(Link) | ground

// `holds_road` means that the first two tiles are the ends of a piece of road that was pressed.
// `hidden_road` is a piece whose middle is behind the building that was pressed.
// `clicked_road` is a piece that was pressed near one end. A drag starts from that end's tile.
// `is_taken_back` means that a drag has come all the way back along its trail.
pub type Stroke {
  tiles: List<Tile>,
  began: Point,
  holds_road: Bool = false,
  hidden_road: Link? = none,
  clicked_road: Link? = none,
  has_moved: Bool = false,
  has_left_tile: Bool = false,
  trail: Trail? = none,
  is_taken_back: Bool = false,
}

// A press goes to what's drawn in front: a sign, then a building, then a road, and then the ground.
// Returns none if there's nothing at this point to use the tool on.
pub fn begin(town: Town, tool: Tool, point: Point, target: Target = :ground) -> Stroke? {
  claim if result is some(click) { click.is_click_at(point) }

  // Remove, pressed on a building, has just that building's tile, and so takes no road.
  claim if tool == :bulldozer and target is :building(site) {
    result is some(click) and click.path(tool) == [site]
  }

  // Pressed on a road, it has just that piece, unless that's at a tile's center.
  claim if tool == :bulldozer and target is :road(link) {
    result is some(click) and match layout.tile_at(point, reach: 12.0) {
      some(tile) => click.path(tool) == [tile]
      none => click.path(tool) is [one, other] and Link(one, other) == link
    }
  }

  match (tool, target, road_at(town, point)) {
    (:bulldozer, :sign(link), _) => hold(link, point)
    (:bulldozer, :building(site), hidden_road) => Stroke {
      tiles: [site],
      began: point,
      hidden_road,
    }
    (:bulldozer, _, _) if layout.tile_at(point, reach: center_reach) is some(tile) => Stroke {
      tiles: [tile],
      began: point,
    }
    (:bulldozer, :road(link), nearest) if nearest != link => Stroke {
      tiles: [ends(link, point).1],
      began: point,
      clicked_road: link,
    }
    (:bulldozer | :road(:ramp), _, some(link)) => hold(link, point)
    else => Stroke { tiles: [try layout.tile_at(point)], began: point }
  }
}

fn hold(link: Link, point: Point) -> Stroke {
  (far, near) = ends(link, point)
  Stroke { tiles: [far, near], began: point, holds_road: true }
}

// The end that's farther from the point, and then the nearer one.
fn ends(link: Link, point: Point) -> (Tile, Tile) {
  if layout.center(link.first).distance(point) < layout.center(link.second).distance(point) {
    (link.second, link.first)
  } else {
    (link.first, link.second)
  }
}

// The second of two clicks carries on from the path that was aimed.
pub fn carry_on(take aimed: List<Tile>, point: Point) -> Stroke {
  claim result.is_click_at(point)

  Stroke { tiles: aimed, began: point }
}

spec fn Stroke.is_click_at(self, point: Point) -> Bool {
  not @has_moved and identical(@began, point)
}

// The piece of road whose middle is nearest, if that's within reach.
fn road_at(town: Town, point: Point) -> Link? {
  town.roads.keys()
    .filter(link => middle(link).distance(point) <= road_reach)
    .min_by(link => middle(link).distance(point))
}

fn middle(link: Link) -> Point { layout.midpoint(link.first, link.second) }

// Roads meet at about 60°, so a move within 30° of one, either way, is along that one.
fn runs_along(link: Link, from: Point, to: Point) -> Bool {
  bearing = layout.center(link.first).degrees_to(layout.center(link.second))
  ((from.degrees_to(to) - bearing) / 360.0 * layout.full_turn).sin().abs() <= 0.5
}

// The bulldozer clears a path of one tile, which only a click may do.
pub fn Stroke.path(self, tool: Tool) -> List<Tile> {
  if not @has_moved and @clicked_road is some(link) { return [link.first, link.second] }
  if @holds_road and @is_taken_back { return [] }
  if tool == :bulldozer and @has_moved and @tiles.size == 1 { [] } else { @tiles }
}

pub proof fn a_drag_with_remove_spares_buildings(town: Town, drag: Stroke) {
  require drag.has_moved
  claim identical(tools.apply(town, :bulldozer, drag.path(:bulldozer)).town.sites, town.sites)
}

// The tile that was pressed, if the pointer has stayed there.
pub fn Stroke.clicked_tile(self) -> Tile? {
  if @tiles is [tile] and not @has_moved { tile } else { none }
}

// `pixel` is the size of one of the screen's pixels, in the map's units.
pub fn Stroke.move(edit self, point: Point, pixel: F64 = 1.0) {
  claim if old @stays_a_click(point, pixel) { identical(self, old self) } else { @has_moved }

  @drag_to(point, pixel, layout.tile_at(point, reach: drag_reach))
}

pub fn Stroke.end(edit self, point: Point, pixel: F64 = 1.0) {
  claim if old @stays_a_click(point, pixel) { identical(self, old self) } else { @has_moved }

  @drag_to(point, pixel, layout.tile_at(point))
}

// A hand that shakes a little hasn't begun a drag.
spec fn Stroke.stays_a_click(self, point: Point, pixel: F64) -> Bool {
  not @has_moved and (point.distance(@began) <= 12.0 or point.distance(@began) <= 8.01 * pixel)
}

fn Stroke.is_near_start(self, point: Point, pixel: F64) -> Bool {
  point.distance(@began) <= click_units or point.distance(@began) <= click_pixels * pixel
}

// Any tiles that a quick pointer skipped are filled in, as if it had gone through each.
fn Stroke.drag_to(edit self, point: Point, pixel: F64, tile: Tile?) {
  is_near_start = @is_near_start(point, pixel)
  if not is_near_start { @has_moved = true }
  if not @has_moved { return }

  // A drag along a hidden road is meant for that road, and not for the building in front of it.
  if not @has_left_tile and @hidden_road is some(link) and runs_along(link, @began, point) {
    self = Stroke { ..hold(link, @began), has_moved: true }
  }

  var track = @trail.take() else Trail(@began, @tiles)
  track.move(point)
  @is_taken_back = is_near_start and track.points().all(passed => @is_near_start(passed, pixel))

  // Between tiles, the path stays as it is.
  if @is_taken_back {
    @tiles = track.tiles()
  } else if tile is some(reached) {
    @tiles = track.tiles()
    for next in hex.line(@tiles[@tiles.size - 1], reached) { @step_to(next) }
    track.set_tiles(@tiles)
  }

  @trail = track
}

// Going back a tile takes back the last step, but a piece of road that's held is kept.
fn Stroke.step_to(edit self, next: Tile) {
  @has_left_tile = true
  if @tiles.size < 2 or @tiles[@tiles.size - 2] != next {
    @tiles.push(next)
  } else if @holds_road and @tiles.size == 2 {
    @tiles.reverse()
  } else {
    @tiles.pop()
  }
}
