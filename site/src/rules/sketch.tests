// Helpers that build towns for the other tests. A tile is written as (column, row).
import ./family { Year }
import ./hex { Heading, Tile }
import ./places { Place }
import ./roads { Link, Road }
import ./town { Town }
import ./valley

pub fn at(x: Int, y: Int) -> Tile { hex.at(x, y) else panic("that's off the map") }

pub fn lay(edit town: Town, road: Road, points: [(Int, Int)]) {
  tiles = points.map(((x, y)) => at(x, y))
  for i in 1..tiles.size { town.lay(Link(tiles[i - 1], tiles[i]), road) }
}

pub type Work = road(Tile, Tile, Road) | building(Place, Tile)

// Reads directions such as "ne nw nursery nw^". Each compass point is a piece of road, which is a
// ramp if it ends in ^ and a bridge over water. A place is built where the road has got to, and
// "home" starts a new branch.
pub fn works(directions: Str) -> List<Work> {
  var found = List<Work>(), here = valley.home
  for word in directions.words() {
    if word == "home" {
      here = valley.home
    } else if Place.from_name(word) is some(place) {
      found.push(:building(place, here))
    } else {
      next = hex.neighbor(here, heading(word.cut('^').0)) else panic("that's off the map")
      is_wet = valley.is_water(here) or valley.is_water(next)
      road: Road = if word.ends_with("^") { :ramp } else if is_wet { :bridge } else { :street }
      found.push(:road(here, next, road))
      here = next
    }
  }

  found
}

table heading(point: Str) -> Heading {
  "e"  => :east
  "se" => :south_east
  "sw" => :south_west
  "w"  => :west
  "nw" => :north_west
  "ne" => :north_east
  else => panic("that isn't a compass point")
}

pub fn town_along(year: Year, directions: Str) -> Town {
  var town = Town(year: year)
  for work in works(directions) {
    match work {
      :road(from, to, road) => town.lay(Link(from, to), road)
      :building(place, tile) => town.build(place, tile)
    }
  }

  town
}
