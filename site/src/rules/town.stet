// What the player has built, and the rules for building it.
import json { Json }
import ./bicycle { Grade }
import ./family { Year, last_year }
import ./geometry
import ./hex { Tile }
import ./places { Place }
import ./roads { Link, Misfit, Road }
import ./valley

part proofs/town

pub type Refusal = misfit(Misfit) | too_dear | steep_bridge | unsuitable(Place) | crowded

// All the coins that the town has been given by this year.
pub table budget(year: Year) -> Int {
  1 => 16
  2 => 28
  3 => 33
  4 => 38
  5 => 45
  6 => 55
  7 => 62
  8 => 70
}

pub type Town {
  pub readonly year: Year = 1,
  pub readonly roads: Map<Link, Road> = Map(),
  pub readonly sites: Map<Place, Tile> = Map(),
}
  claim @roads.values().sum(price) <= budget(@year)
  claim every link, road in @roads { road.misfit(link) is none }
  claim every place, tile in @sites { place.suits(tile) and are_apart(tile, valley.home) }
  // allow(slow-guard): There are only eleven places.
  claim every place, tile in @sites {
    every other, other_tile in @sites { place == other or are_apart(tile, other_tile) }
  }

pub Town is Json

fn price(road: Road) -> Int { road.price }

// Every building has a garden, so no two stand side by side.
fn are_apart(one: Tile, other: Tile) -> Bool { hex.distance(one, other) >= 2 }

pub fn Town.new(year: Year = 1) -> Town { Town { year } }

pub fn Town.coins(self) -> Int {
  claim result >= 0 and result + @roads.values().sum(price) == budget(@year)

  budget(@year) - @cost()
}

pub fn Town.cost(self) -> Int { @roads.values().sum(price) }

// The same roads and buildings in another year, or none if that year's coins can't pay for them.
pub fn Town.in_year(self, year: Year) -> Town? {
  claim (result is none) == (@roads.values().sum(price) > budget(year))

  if @cost() > budget(year) { return none }
  Town { ..self, year }
}

// The slope of the road from one tile to the next, or none if no road joins them.
pub fn Town.grade(self, from: Tile, to: Tile) -> Grade? {
  road = try @roads.get(Link(from, to))
  road.grade(from, to)
}

pub fn Town.place_at(self, tile: Tile) -> Place? {
  claim every place: Place { (result == place) == (@sites.get(place) == tile) }

  for place, site in @sites {
    if site == tile { return place }
  }

  none
}

pub spec fn Town.joins(self, one: Tile, other: Tile) -> Bool {
  geometry.touch(one, other) and @roads.has(Link(one, other))
}

// The map has just the tiles that roads join to the stop, and from each a road leads nearer.
pub spec fn Town.is_signposted(self, stop: Place, steps: Map<Tile, Int>) -> Bool {
  (if @sites.get(stop) is some(site) { steps.has(site) }) and every tile, count in steps {
    count < hex.tile_count and @leads_nearer(stop, steps, tile) and @is_spread(steps, tile)
  }
}

spec fn Town.leads_nearer(self, stop: Place, steps: Map<Tile, Int>, tile: Tile) -> Bool {
  count = steps.get(tile) else return false
  count >= 0
    and (@sites.get(stop) == tile or any next: Tile {
      @joins(tile, next) and steps.get(next) is some(fewer) and fewer < count
    })
}

spec fn Town.is_spread(self, steps: Map<Tile, Int>, tile: Tile) -> Bool {
  every next: Tile {
    if @joins(tile, next) { steps.has(next) }
  }
}

// How many pieces of road there are from each tile to the stop, whatever their slopes and corners.
pub fn Town.steps_to(self, stop: Place) -> Map<Tile, Int> {
  claim @is_signposted(stop, result)
  claim terminates
  claim never panics

  site = @sites.get(stop) else return Map()
  var steps = Map<Tile, Int>(), queue = Deque<Tile>()
  steps[site] = 0
  queue.push_back(site)
  while queue.pop_front() is some(tile) {
    invariant steps.has(site) and @is_spreading(stop, steps, queue, none)
    decreases hex.tile_count - steps.size + queue.size

    spec finished = steps.size - queue.size
    around = hex.neighbors(tile)
    for done, next in around {
      invariant steps.has(site) and steps.has(tile) and @is_spreading(stop, steps, queue, tile)
      invariant steps.size - queue.size == finished
      invariant every seen in around[..done] { steps.has(seen) or not @joins(tile, seen) }

      if steps.has(next) or @grade(tile, next) is none { continue }
      steps[next] = steps[tile] + 1
      queue.push_back(next)
      proof there_are_only_so_many_tiles(steps)
    }
  }

  steps
}

// The year, the buildings and every other piece of road are as they were.
pub spec fn differs_only_in_roads(before: Town, after: Town, links: [Link]) -> Bool {
  after.year == before.year and identical(after.sites, before.sites) and every link: Link {
    links.has(link) or after.roads.get(link) == before.roads.get(link)
  }
}

// The year, the roads and every other building are as they were.
pub spec fn differs_only_in_site(before: Town, after: Town, place: Place) -> Bool {
  after.year == before.year and identical(after.roads, before.roads) and every other: Place {
    other == place or after.sites.get(other) == before.sites.get(other)
  }
}

// Builds a piece of road. One that's already there is replaced, and its price is refunded.
pub fn Town.lay(edit self, link: Link, road: Road) fails Refusal {
  spec cost = road.price - (old @roads.get(link).map(price) else 0)
  claim succeeds == (road.misfit(link) is none and cost <= old @coins())
  claim if fails { identical(self, old self) } else { @roads.get(link) == road }
  claim if succeeds { @coins() == old @coins() - cost }
  claim differs_only_in_roads(old self, self, [link])

  if road.misfit(link) is some(misfit) { fail Refusal.misfit(misfit) }
  refund = @roads.get(link).map(price) else 0
  if price(road) > @coins() + refund { fail Refusal.too_dear }
  @roads[link] = road
}

pub fn Town.dig_up(edit self, link: Link) {
  claim not @roads.has(link)
  claim @coins() == old @coins() + (old @roads.get(link).map(price) else 0)
  claim differs_only_in_roads(old self, self, [link])

  @roads.swap_remove(link)
}

// The land suits the building, and neither home nor another building is on that tile or beside it.
pub spec fn Town.may_build(self, place: Place, tile: Tile) -> Bool {
  place.suits(tile)
    and not crowds(tile, valley.home)
    and every other, site in @sites { other == place or not crowds(tile, site) }
}

spec fn crowds(one: Tile, other: Tile) -> Bool { one == other or geometry.touch(one, other) }

// The tiles where this building could go now.
pub fn Town.sites_for(self, place: Place) -> List<Tile> {
  claim every tile: Tile { result.has(tile) == @may_build(place, tile) }

  var tiles = List<Tile>()
  for tile in 0..hex.tile_count {
    if place.suits(tile) and @has_room(place, tile) { tiles.push(tile) }
  }

  tiles
}

fn Town.has_room(self, place: Place, tile: Tile) -> Bool {
  are_apart(tile, valley.home)
    and @sites.all((other, site) => other == place or are_apart(tile, site))
}

// Puts up a building, or moves it if it's already standing.
pub fn Town.build(edit self, place: Place, tile: Tile) fails Refusal {
  claim succeeds == old @may_build(place, tile)
  claim if fails { identical(self, old self) } else { @sites.get(place) == tile }
  claim differs_only_in_site(old self, self, place)

  if not place.suits(tile) { fail Refusal.unsuitable(place) }
  if not @has_room(place, tile) { fail Refusal.crowded }
  @sites[place] = tile
}

pub fn Town.demolish(edit self, place: Place) {
  claim not @sites.has(place) and differs_only_in_site(old self, self, place)

  @sites.swap_remove(place)
}

pub fn Town.grow_older(edit self) {
  claim @year == min(old @year + 1, last_year)
  claim identical(@roads, old @roads) and identical(@sites, old @sites)

  if @year < last_year { @year += 1 }
}
