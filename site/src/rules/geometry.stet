// The grid as a ruler and a protractor would measure it. hex.stet is proved against this.
import ./hex { Heading, Tile }

// Positions count half tiles to the east, and rows to the south.
spec fn x_of(tile: Tile) -> Int { 2 * (tile % 13) + y_of(tile) % 2 }
spec fn y_of(tile: Tile) -> Int { tile / 13 }

spec fn step(heading: Heading) -> (Int, Int) {
  match heading {
    :east => (2, 0)
    :west => (-2, 0)
    :north_east => (1, -1)
    :north_west => (-1, -1)
    :south_east => (1, 1)
    :south_west => (-1, 1)
  }
}

pub spec fn leads(from: Tile, heading: Heading, to: Tile) -> Bool {
  (x_of(to) - x_of(from), y_of(to) - y_of(from)) == step(heading)
}

pub spec fn touch(one: Tile, other: Tile) -> Bool {
  any heading: Heading { leads(one, heading, other) }
}

// This goes by the dot product of the two steps, which is four times the angle's cosine.
pub spec fn degrees_between(before: Heading, after: Heading) -> Int {
  match step(before).0 * step(after).0 + 3 * step(before).1 * step(after).1 {
    4 => 0
    2 => 60
    -2 => 120
    else => 180
  }
}
