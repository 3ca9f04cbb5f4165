// What the page tells of a morning: the ride, its stops, and what went wrong if it isn't a trip.
import ./bicycle { Grade }
import ./crew { Crew }
import ./family { Rider, destination }
import ./hex { Corner, Heading, Tile }
import ./places { Place }
import ./plan
import ./ride { State, Waypoint }
import ./search { Arrivals }
import ./town { Town }

part proofs/morning

pub type Cause = unbuilt | no_road | hill(top: Tile, grade: Grade) | corner(Corner)

// `is_stranded` means that some other ride gets to the stop, but not one that drops as many riders.
pub data Trouble { stop: Place, cause: Cause, is_stranded: Bool }

// If there's trouble, the ride goes as far as the obstacle.
pub data Morning { ride: List<Waypoint>, trouble: Trouble? } where ride.size > 0

// The clock is read once the riders have hopped off.
pub data DropOff { key place: Place, clock: Int }

// What's blamed is really there, where the ride halts, and is too much for those aboard.
spec fn is_in_the_way(town: Town, halt: State, stop: Place, cause: Cause) -> Bool {
  site = town.sites.get(stop) else return cause == :unbuilt
  match cause {
    :unbuilt => false
    :no_road => every tiles: List<Tile> { not is_road(town, tiles, site, halt.tile) }
    :hill(top, grade) =>
      town.grade(halt.tile, top) == grade and not bicycle.can_climb(halt.crew, town.year, grade)
    :corner(corner) => not bicycle.can_turn(halt.crew, town.year, corner) and any heading: Heading {
      halt.corner_toward(heading) == corner
        and hex.neighbor(halt.tile, heading) is some(next)
        and town.joins(halt.tile, next)
    }
  }
}

spec fn is_road(town: Town, tiles: [Tile], from: Tile, to: Tile) -> Bool {
  tiles.first() == from
    and tiles.last() == to
    and every i in 1..tiles.size { town.joins(tiles[i - 1], tiles[i]) }
}

pub fn Morning.new(town: Town) -> Morning {
  claim ride.is_ride(town, result.ride)
  claim match result.trouble {
    none => plan.is_quickest_trip(town, result.ride)
    some(_) => every points: List<Waypoint> { not ride.is_trip(town, points) }
  }

  claim if result.trouble is some(trouble) {
    plan.is_needed(
      town,
      trouble.stop,
      if trouble.is_stranded { result.end().state.crew } else { crew.everyone },
    )
  }

  claim if result.trouble is some(trouble) {
    every points: List<Waypoint> {
      if plan.gets_to(town, points, trouble.stop) {
        trouble.is_stranded and plan.end_of(points).state.crew != result.end().state.crew
      }
    }
  }

  claim if result.trouble is some(trouble) and trouble.is_stranded {
    plan.has_a_ride_to_each_stop(town) and plan.is_fewest_left(town, result.end().state.crew)
  }

  claim if result.trouble is some(trouble) {
    is_in_the_way(town, result.end().state, trouble.stop, trouble.cause)
  }

  claim terminates
  claim never panics except ["deep recursion"]

  arrivals = search.explore(town)
  match plan.choose(town, arrivals) {
    :trip(points) => Morning { ride: points, trouble: none }
    :unreachable(stop) => try_for(town, arrivals, stop, none)
    :stranded(stop, aboard) => try_for(town, arrivals, stop, aboard)
  }
}

pub fn Morning.end(self) -> Waypoint {
  claim result == plan.end_of(@ride)

  @ride[@ride.size - 1]
}

// It lists each rider's own stop at the moment when they hop off, in order, and nothing else.
spec fn is_timetable(town: Town, points: [Waypoint], drops: [DropOff]) -> Bool {
  (every i in 1..points.size {
    every rider: Rider {
      if hops_off(rider, points[i - 1], points[i]) {
        drops.has(drop_off_for(town, rider, points[i]))
      }
    }
  })
    and (every drop in drops {
      any i in 1..points.size {
        any rider: Rider {
          hops_off(rider, points[i - 1], points[i]) and drop == drop_off_for(town, rider, points[i])
        }
      }
    })
    and every i in 1..drops.size { drops[i - 1].clock < drops[i].clock }
}

spec fn hops_off(rider: Rider, before: Waypoint, after: Waypoint) -> Bool {
  before.state.crew.has(rider) and not after.state.crew.has(rider)
}

spec fn drop_off_for(town: Town, rider: Rider, point: Waypoint) -> DropOff {
  DropOff { place: destination(rider, town.year), clock: point.clock }
}

pub fn Morning.drop_offs(self, town: Town) -> List<DropOff> {
  claim if ride.is_ride(town, @ride) { is_timetable(town, @ride, result) }

  var found = List<DropOff>()
  for i in 1..@ride.size {
    invariant if ride.is_ride(town, @ride) {
      is_timetable(town, @ride[..i], found)
        and every drop in found { drop.clock <= @ride[i - 1].clock }
    }

    if @ride[i].state.crew == @ride[i - 1].state.crew { continue }
    place = town.place_at(@ride[i].state.tile) else panic("riders hop off only at a building")
    proof crew.a_crew_is_just_its_riders(@ride[i - 1].state.crew, @ride[i].state.crew)
    found.push(DropOff { place, clock: @ride[i].clock })
  }

  found
}

// Rides as near to the stop as the roads and the load allow, to see what's in the way.
fn try_for(town: Town, arrivals: Arrivals, stop: Place, aboard: Crew?) -> Morning {
  proved require search.is_explored(town, arrivals)
  proved require any state, _ in arrivals { aboard is none or aboard == state.crew }
  proved require every state, _ in arrivals {
    if aboard is none or aboard == state.crew { is_short_of(town, state, stop) }
  }

  claim ride.is_ride(town, result.ride) and (aboard is none or aboard == result.end().state.crew)
  claim result.trouble is some(trouble)
    and trouble.stop == stop
    and trouble.is_stranded == (aboard is not none)
    and is_in_the_way(town, result.end().state, stop, trouble.cause)

  steps = town.steps_to(stop)
  candidates = arrivals.keys().filter(state => aboard is none or aboard == state.crew)
  nearest = candidates.min_by(state => {
    (steps.get(state.tile) else hex.tile_count, state.crew.kg(town.year), arrivals[state].clock)
  }) else panic("some ride has this crew")

  proof the_nearest_get_no_nearer(town, arrivals, nearest, steps)
  cause = if town.sites.has(stop) { obstacle(town, nearest, stop, steps) } else { Cause.unbuilt }
  Morning {
    ride: search.ride_to(town, arrivals, nearest),
    trouble: Trouble { stop, cause, is_stranded: aboard is not none },
  }
}

// They can get no nearer than this state, so the next piece of road is too steep or too sharp.
fn obstacle(town: Town, state: State, stop: Place, steps: Map<Tile, Int>) -> Cause {
  proved require town.sites.has(stop) and town.is_signposted(stop, steps)
  proved require is_short_of(town, state, stop) and gets_no_nearer(town, state, steps)
  claim is_in_the_way(town, state, stop, result)
  claim never panics

  prove every tiles: List<Tile> {
    if town.sites.get(stop) is some(site) and is_road(town, tiles, site, state.tile) {
      steps.has(state.tile)
    }
  } by {
    roads_lead_to_counted_tiles(town, stop, steps, tiles, tiles.size - 1)
  }

  steps_left = steps.get(state.tile) else return :no_road
  for heading in Heading.all {
    next = hex.neighbor(state.tile, heading) else continue
    grade = town.grade(state.tile, next) else continue
    if steps[next] >= steps_left { continue }
    if not bicycle.can_climb(state.crew, town.year, grade) { return :hill(next, grade) }
    return :corner(state.corner_toward(heading))
  }

  panic("they aren't at the stop, so some road leads nearer")
}
