// The valley's grid of six-sided tiles. Odd rows sit half a tile to the right.
import ./geometry { degrees_between, leads, touch }

pub const columns = 13
pub const rows = 10
pub const tile_count = columns * rows

// Tiles are numbered along each row, starting from the north-west corner.
pub type Tile = Int where 0 <= it < tile_count

// These go clockwise, which `corner` relies on.
pub type Heading = east | south_east | south_west | west | north_west | north_east

// A change of heading by 0, 60, 120 or 180 degrees.
pub type Corner = straight | bend | sharp | u_turn

pub fn column(tile: Tile) -> Int { tile % columns }
pub fn row(tile: Tile) -> Int { tile / columns }

pub fn at(x: Int, y: Int) -> Tile? {
  if 0 <= x < columns and 0 <= y < rows { y * columns + x } else { none }
}

pub fn neighbor(tile: Tile, heading: Heading) -> Tile? {
  claim every next: Tile { (result == next) == leads(tile, heading, next) }

  (x, y) = (column(tile), row(tile))
  shift = y % 2
  match heading {
    :east => at(x + 1, y)
    :south_east => at(x + shift, y + 1)
    :south_west => at(x + shift - 1, y + 1)
    :west => at(x - 1, y)
    :north_west => at(x + shift - 1, y - 1)
    :north_east => at(x + shift, y - 1)
  }
}

pub fn neighbors(tile: Tile) -> List<Tile> {
  claim every next: Tile { result.has(next) == touch(tile, next) }

  Heading.all.filter_map(heading => neighbor(tile, heading))
}

pub fn corner(before: Heading, after: Heading) -> Corner {
  claim degrees_between(before, after) == match result {
    :straight => 0
    :bend => 60
    :sharp => 120
    :u_turn => 180
  }

  match (Int(after) - Int(before)).abs() {
    0 => :straight
    1 | 5 => :bend
    2 | 4 => :sharp
    else => :u_turn
  }
}

// The fewest steps from one tile to another.
pub fn distance(from: Tile, to: Tile) -> Int {
  claim result >= 0 and (result == 0) == (from == to) and (result == 1) == touch(from, to)

  down = row(to) - row(from)
  across = (column(to) - row(to) / 2) - (column(from) - row(from) / 2)
  (across.abs() + down.abs() + (across + down).abs()) / 2
}

// No step gains more than one on the distance, and some step does gain one. So it is the fewest.
pub proof fn distance_counts_steps(from: Tile, to: Tile) {
  claim every next: Tile {
    if touch(from, next) { distance(next, to) >= distance(from, to) - 1 }
  }

  claim from == to or any heading: Heading {
    neighbor(from, heading) is some(next) and distance(next, to) == distance(from, to) - 1
  }
}

// The tiles after `from` on a shortest way to `to`.
pub fn line(from: Tile, to: Tile) -> List<Tile> {
  claim terminates
  claim never panics

  var tiles = List<Tile>(), here = from
  while here != to {
    decreases distance(here, to)

    proof distance_counts_steps(here, to)
    here = neighbors(here).min_by(next => distance(next, to)) else panic("a tile has neighbors")
    tiles.push(here)
  }

  tiles
}
