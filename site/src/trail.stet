// Where a drag has been, less what it has taken back. A line can meet different tiles each way, so
// it takes the pointer's own track to tell that a drag is coming back.
import ./map/layout { Point }
import ./rules/hex { Tile }

// How far a hand may stray to either side of a straight line.
const stray = 12.0

// A point that the drag has passed, and the tiles that it had by then.
data Mark { point: Point, tiles: List<Tile> }

// `turn` is where the drag turned, while it's coming back.
pub type Trail { marks: List<Mark>, turn: Point? = none } where marks.size > 0

pub fn Trail.new(point: Point, tiles: [Tile]) -> Trail { Trail { marks: [Mark { point, tiles }] } }

pub fn Trail.points(self) -> List<Point> { @marks.map(mark => mark.point) }

pub fn Trail.tiles(self) -> List<Tile> { @marks[@marks.size - 1].tiles }

// Steps that were taken back tile by tile leave the trail too.
pub fn Trail.set_tiles(edit self, tiles: [Tile]) {
  point = @end()
  while @marks.size > 1 and @tiles().size > tiles.size { @marks.pop() }
  @add(point)
  @marks[@marks.size - 1].tiles = tiles
}

pub fn Trail.move(edit self, point: Point) {
  @turn = @take_back(point)
  @add(point)
}

fn Trail.end(self) -> Point { @marks[@marks.size - 1].point }

fn Trail.add(edit self, point: Point) {
  if point != @end() { @marks.push(Mark { point, tiles: @tiles() }) }
}

// If a move to this point comes back along a straight stretch of the trail, this cuts that stretch
// off, and returns where the drag turned.
fn Trail.take_back(edit self, point: Point) -> Point? {
  pointer = @end()
  for i in 1..@marks.size {
    // The move has to end beside this bit of the trail, or shoot past it.
    (from, to) = (@marks[i - 1].point, @marks[i].point)
    share = point.share_along(from, to)
    if share >= 1.0 or max(share, pointer.share_along(from, to)) < 0.0 { continue }
    cut = from.toward(to, max(share, 0.0))
    gap = cut.distance(pointer.toward(point, cut.share_along(pointer, point).clamp(0.0, 1.0)))
    if gap > 2.0 * stray { continue }

    stretch = @marks[i..].map(mark => mark.point)
    far = stretch.max_by(passed => passed.distance(cut)) else panic("it begins with `to`")
    turn = @turn else far

    // A shaking hand comes back a little too, and so does a sharp corner as it goes aside.
    if cut.distance(turn) > stray + 3.0 * gap and is_straight(stretch + [point], cut, far) {
      @marks.truncate(i)
      @add(cut)
      return turn
    }
  }

  none
}

// The line's far end may have strayed too, which tilts it. Any more room would take in flat rings.
fn is_straight(points: [Point], from: Point, to: Point) -> Bool {
  var left = 0.0, right = 0.0
  for point in points {
    aside = point.aside_from(from, to)
    left = max(left, -aside)
    right = max(right, aside)
  }

  max(left, right) <= 2.0 * stray and left + right <= 3.0 * stray
}
