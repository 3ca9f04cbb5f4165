// Helpers that build towns for the other tests. A tile is written as (column, row).
import ./hex { Tile }
import ./roads { Link, Road }
import ./town { Town }

pub fn at(x: Int, y: Int) -> Tile { hex.at(x, y) else panic("that's off the map") }

pub fn lay(edit town: Town, road: Road, points: [(Int, Int)]) {
  tiles = points.map(((x, y)) => at(x, y))
  for i in 1..tiles.size { town.lay(Link(tiles[i - 1], tiles[i]), road) }
}
