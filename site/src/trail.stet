// The tiles that a drag has covered, less what it has taken back.
//
// A drag is taken back by returning through the same tiles, or along a straight line. A line can
// meet different tiles each way, so it takes the pointer's own track to tell that it's coming back.
import ./map/layout { Point }
import ./rules/hex { Tile }

// How far a hand may stray to either side of a straight line.
const stray = 12.0

// It may stray to one side on the way out, and to the other on the way back.
const widest_gap = 2.0 * stray

// A line between two points that have strayed is tilted, which spreads the others wider still. One
// more stray allows for that, and any more would take in the valley's flattest rings.
const widest_spread = widest_gap + stray

// To be coming back, a drag has to go this far back for each unit that it goes aside. That's about
// 20°, which is half of the sharpest corner that two roads make on the map.
const back_per_aside = 3.0

// A point that the pointer has passed, and how many of the steps it had made by then.
data Mark { point: Point, step_count: Int }

pub type Trail {
  // Each tile that the drag has stepped on, going or coming back. The path comes from these.
  steps: List<Tile>,
  // The pointer's track, from the press to where it is now.
  marks: List<Mark>,
  // The first two steps are a piece of road that was pressed, which stepping back doesn't give up.
  holds_piece: Bool,
  // Where the pointer turned, while it's coming back along a straight line.
  turn: Point? = none,
  // All that's left of the track is as near to the press as a click would be.
  is_all_taken_back: Bool = false,
} where steps.size > 0 and marks.size > 0

pub fn Trail.new(point: Point, tiles: [Tile], holds_piece: Bool) -> Trail {
  Trail { steps: tiles, marks: [Mark { point, step_count: tiles.size }], holds_piece }
}

pub fn Trail.path(self) -> List<Tile> {
  if @holds_piece and @is_all_taken_back { [] } else { @path_after(@steps.size) }
}

// A step to the tile before undoes the last one. On a piece that's held, it just turns around.
fn Trail.path_after(self, step_count: Int) -> List<Tile> {
  var path = List<Tile>()
  for tile in @steps[..step_count] {
    if path.size < 2 or path[path.size - 2] != tile {
      path.push(tile)
    } else if @holds_piece and path.size == 2 {
      path.reverse()
    } else {
      path.pop()
    }
  }

  path
}

// `tile` is the one that the pointer has reached. Between tiles it's none, and the path stays as it
// is, so steps outlast the marks that were cut until the pointer is on a tile again.
pub fn Trail.move(edit self, point: Point, tile: Tile?, is_near_start: fn(Point) -> Bool) {
  @turn = @cut_track(point)
  @mark(point)
  @is_all_taken_back = @marks.all(mark => is_near_start(mark.point))
  if @is_all_taken_back or tile is not none { @steps.truncate(@last_mark().step_count) }
  if not @is_all_taken_back and tile is some(reached) { @step_to(reached, point) }
}

fn Trail.last_mark(self) -> Mark { @marks[@marks.size - 1] }

fn Trail.mark(edit self, point: Point) {
  if point != @last_mark().point { @marks.push(Mark { ..@last_mark(), point }) }
}

// Any tiles that a quick pointer skipped are filled in, as if it had gone through each.
fn Trail.step_to(edit self, tile: Tile, point: Point) {
  here = @steps[@steps.size - 1]
  if tile == here { return }
  @steps += hex.line(here, tile)

  // If those steps went back, the track to the tiles that they gave up is forgotten too.
  length = @path_after(@steps.size).size
  while @marks.size > 1 and @path_after(@last_mark().step_count).size > length { @marks.pop() }
  @mark(point)
  @marks[@marks.size - 1].step_count = @steps.size
}

// If a move to this point comes back along a straight stretch of the track, this cuts off the
// longest such stretch, and returns where the pointer turned.
fn Trail.cut_track(edit self, point: Point) -> Point? {
  move = Line { from: @last_mark().point, to: point }
  for i in 1..@marks.size {
    (cut, gap) = meet(Line { from: @marks[i - 1].point, to: @marks[i].point }, move) else continue
    stretch = @marks[i..].map(mark => mark.point)
    far = stretch.max_by(passed => passed.distance(cut)) else panic("it has mark i")
    turn = @turn else far
    if has_come_back(cut.distance(turn), gap) and is_straight(stretch + [point], cut, far) {
      @marks.truncate(i)
      @mark(cut)
      return turn
    }
  }

  none
}

data Line { from: Point, to: Point }

// The point of this bit of track that a move has come back to, and the gap between it and the move.
// The move has to end beside the bit or shoot past it, and be no farther off than a hand strays.
fn meet(bit: Line, move: Line) -> (Point, F64)? {
  share = move.to.share_along(bit.from, bit.to)
  if share >= 1.0 or max(share, move.from.share_along(bit.from, bit.to)) < 0.0 { return none }
  cut = bit.from.toward(bit.to, max(share, 0.0))
  nearest = move.from.toward(move.to, cut.share_along(move.from, move.to).clamp(0.0, 1.0))
  gap = cut.distance(nearest)
  if gap > widest_gap { none } else { (cut, gap) }
}

// A shaking hand comes back by up to a stray, and a sharp corner comes back as it goes aside.
fn has_come_back(back: F64, aside: F64) -> Bool { back > stray + back_per_aside * aside }

fn is_straight(points: [Point], from: Point, to: Point) -> Bool {
  var left = 0.0, right = 0.0
  for point in points {
    aside = point.aside_from(from, to)
    left = max(left, -aside)
    right = max(right, aside)
  }

  max(left, right) <= widest_gap and left + right <= widest_spread
}
