// Lemmas to show that whatever is said to be in the family's way really is.
part of morning

// They aren't at the stop, and someone aboard can pedal.
spec fn is_short_of(town: Town, state: State, stop: Place) -> Bool {
  town.sites.get(stop) != state.tile and state.crew.pedalers(town.year) > 0
}

spec fn is_no_nearer(steps: Map<Tile, Int>, tile: Tile, than: Tile) -> Bool {
  (steps.get(tile) else hex.tile_count) >= (steps.get(than) else hex.tile_count)
}

spec fn gets_no_nearer(town: Town, state: State, steps: Map<Tile, Int>) -> Bool {
  every heading: Heading {
    every next: Tile {
      if ride.is_open(town, state, heading, next) { is_no_nearer(steps, next, state.tile) }
    }
  }
}

// If an open road led nearer, the search would have taken it.
proof fn the_nearest_get_no_nearer(
  town: Town,
  arrivals: Arrivals,
  nearest: State,
  steps: Map<Tile, Int>,
) {
  require search.is_explored(town, arrivals) and arrivals.has(nearest)
  require nearest.crew.pedalers(town.year) > 0
  require every state, _ in arrivals {
    if state.crew == nearest.crew { is_no_nearer(steps, state.tile, nearest.tile) }
  }

  claim gets_no_nearer(town, nearest, steps)

  prove every heading: Heading {
    every next: Tile {
      if ride.is_open(town, nearest, heading, next) {
        arrivals.has(State { tile: next, heading, crew: nearest.crew })
      }
    }
  } by {
    ride.riders_may_take_an_open_road(town, nearest, heading, next)
  }
}

proof fn roads_lead_to_counted_tiles(
  town: Town,
  stop: Place,
  steps: Map<Tile, Int>,
  tiles: [Tile],
  index: Int,
) {
  require town.is_signposted(stop, steps)
    and 0 <= index < tiles.size
    and town.sites.get(stop) == tiles[0]
  require every i in 1..tiles.size { town.joins(tiles[i - 1], tiles[i]) }
  claim steps.has(tiles[index])

  if index > 0 {
    roads_lead_to_counted_tiles(town, stop, steps, tiles, index - 1)
  }
}
