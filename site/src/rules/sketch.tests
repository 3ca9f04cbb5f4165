// Helpers that build towns for the other tests. A tile is written as (column, row).
import random
import ./family { Year }
import ./hex { Heading, Tile }
import ./places { Place }
import ./roads { Link, Road }
import ./tools
import ./town { Town }
import ./valley

pub fn at(x: Int, y: Int) -> Tile { hex.at(x, y) else panic("that's off the map") }

pub fn lay(edit town: Town, road: Road, points: [(Int, Int)]) {
  tiles = points.map(((x, y)) => at(x, y))
  for i in 1..tiles.size { town.lay(Link(tiles[i - 1], tiles[i]), road) }
}

pub type Work = road(Tile, Tile, Road) | building(Place, Tile)

// Reads directions such as "ne nw nursery nw^". Each compass point is a piece of road, which is a
// ramp if it ends in ^ and a bridge over water. A place is built where the road has got to, and
// "home" starts a new branch.
pub fn works(directions: Str) -> List<Work> {
  var found = List<Work>(), here = valley.home
  for word in directions.words() {
    if word == "home" {
      here = valley.home
    } else if Place.from_name(word) is some(place) {
      found.push(:building(place, here))
    } else {
      next = hex.neighbor(here, heading(word.cut('^').0)) else panic("that's off the map")
      is_wet = valley.is_water(here) or valley.is_water(next)
      road: Road = if word.ends_with("^") { :ramp } else if is_wet { :bridge } else { :street }
      found.push(:road(here, next, road))
      here = next
    }
  }

  found
}

table heading(point: Str) -> Heading {
  "e"  => :east
  "se" => :south_east
  "sw" => :south_west
  "w"  => :west
  "nw" => :north_west
  "ne" => :north_east
  else => panic("that isn't a compass point")
}

pub fn town_along(year: Year, directions: Str) -> Town {
  var town = Town(year: year)
  for work in works(directions) {
    match work {
      :road(from, to, road) => town.lay(Link(from, to), road)
      :building(place, tile) => town.build(place, tile)
    }
  }

  town
}

// A three-star town for each year, with the seconds that its trip takes. They were found and timed
// by a separate program, and model.tests times them again.
table fine_plan(year: Year) -> (Str, Int) {
  1 => ("ne nw nursery nw ne village_school nw^ w windmill sw se bakery", 535)
  2 => ("nw nw bakery e e nursery e^ ne village_school ne ne e high_school e^ e windmill", 755)
  3 => ("w nw bakery ne ne forest_school ne ne^ windmill e e village_school se se nursery e e high_school", 674)
  4 => ("nw nw bakery ne ne forest_school e e village_school e se nursery e e music_school ne^ ne windmill w w high_school", 823)
  5 => ("nw nw bakery ne ne ne^ windmill e e forest_school se se village_school se se se boatyard e e music_school", 687)
  6 => ("nw nw bakery ne ne ne^ windmill e e village_school se se se se se high_school se se circus e e boatyard e se music_school", 907)
  7 => ("nw nw bakery ne ne ne^ windmill e e e e e^ e goat_farm sw sw music_school se se sw boatyard sw se circus e e high_school", 993)
  8 => ("nw nw bakery ne ne ne^ windmill e e e e e^ music_school e e^ observatory se se goat_farm sw sw sw sw sw circus ne ne boatyard", 1086)
}

pub fn fine_town(year: Year) -> Town { town_along(year, fine_directions(year)) }
pub fn fine_directions(year: Year) -> Str { fine_plan(year).0 }
pub fn fine_seconds(year: Year) -> Int { fine_plan(year).1 }

// A town as a player might leave it. Some of a fine town's buildings are moved and given roads, and
// shortcuts are laid and dug up.
pub fn drawn_town(year: Year, seed: u32) -> Town {
  var dice = random.new(seed), town = fine_town(year)
  for _ in 0..1 + dice.below(6) {
    paved = town.roads.keys().flat_map(link => [link.first, link.second])
    from = paved[dice.below(paved.size)]
    var to = paved[dice.below(paved.size)]
    if dice.below(2) == 0 {
      stops = family.stops(year)
      place = stops[dice.below(stops.size)]
      sites = town.sites_for(place).sorted_by(tile => hex.distance(tile, from))
      to = sites[dice.below(min(sites.size, 4))]
      town.build(place, to)
    }

    path = [from] + hex.line(from, to)
    town = tools.apply(town, :road(:bridge), path).town
    if dice.below(2) == 0 { town = tools.apply(town, :road(:ramp), path).town }
    if dice.below(8) == 0 { town = tools.apply(town, :bulldozer, [from]).town }
  }

  town
}
