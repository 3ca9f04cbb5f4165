// The family's decision: the quickest trip, or else the stop that they can't get to.
import ./crew { Crew }
import ./family { Rider, destination }
import ./places { Place }
import ./promises
import ./ride { State, Waypoint, is_ride, is_trip }
import ./search { Arrivals, is_explored }
import ./town { Town }

part proofs/plan

pub type Plan =
  | trip(List<Waypoint>)
  // No ride gets to this stop at all.
  | unreachable(Place)
  // Each stop can be reached, but not all in one trip. These are the fewest riders that can be left
  // aboard, and they can't get to this stop.
  | stranded(Place, Crew)

pub spec fn end_of(points: [Waypoint]) -> Waypoint { points[points.size - 1] }

pub spec fn is_quickest_trip(town: Town, points: [Waypoint]) -> Bool {
  is_trip(town, points) and every other: List<Waypoint> {
    if is_trip(town, other) { end_of(points).clock <= end_of(other).clock }
  }
}

pub spec fn is_needed(town: Town, stop: Place, aboard: Crew) -> Bool {
  any rider: Rider { aboard.has(rider) and destination(rider, town.year) == stop }
}

pub spec fn gets_to(town: Town, points: [Waypoint], stop: Place) -> Bool {
  is_ride(town, points) and town.sites.get(stop) == end_of(points).state.tile
}

// Unlike a List, this has no limit on its length.
spec data Route { points: List<Waypoint> }

spec fn has_a_ride_to(town: Town, stop: Place) -> Bool {
  any route: Route { gets_to(town, route.points, stop) }
}

// Some ride gets to each of the family's stops, though it may be a different ride for each.
pub spec fn has_a_ride_to_each_stop(town: Town) -> Bool {
  every rider: Rider { has_a_ride_to(town, destination(rider, town.year)) }
}

pub spec fn is_fewest_left(town: Town, left: Crew) -> Bool {
  every points: List<Waypoint> {
    if is_ride(town, points) { end_of(points).state.crew.count() >= left.count() }
  }
}

pub fn choose(town: Town, arrivals: Arrivals) -> Plan {
  proved require is_explored(town, arrivals)
  claim if result is :trip(points) { is_quickest_trip(town, points) }
  claim if result is not :trip(_) {
    every points: List<Waypoint> { not is_trip(town, points) }
  }

  claim if result is :unreachable(stop) {
    is_needed(town, stop, crew.everyone)
      and every points: List<Waypoint> { not gets_to(town, points, stop) }
  }

  claim if result is :stranded(stop, left) {
    is_needed(town, stop, left)
      and (any points: List<Waypoint> {
        is_ride(town, points) and end_of(points).state.crew == left
      })
      and every points: List<Waypoint> {
        if gets_to(town, points, stop) { end_of(points).state.crew != left }
      }
  }

  claim if result is :stranded(_, left) {
    is_fewest_left(town, left) and has_a_ride_to_each_stop(town)
  }

  // The same, in terms of the search, for finding what's in the way.
  claim if result is not :trip(_) {
    every state, _ in arrivals { state.crew.pedalers(town.year) > 0 }
  }

  claim if result is :unreachable(stop) { not is_reached(town, arrivals, stop, none) }
  claim if result is :stranded(stop, left) { not is_reached(town, arrivals, stop, left) }

  prove every points: List<Waypoint> {
    if is_ride(town, points) {
      search.arrives_by(arrivals, end_of(points).state, end_of(points).clock)
    }
  } by {
    search.no_ride_is_quicker(town, arrivals, points, points.size - 1)
  }

  best = furthest(arrivals)
  best_ride = search.ride_to(town, arrivals, best)
  if best.crew.is_empty() { return :trip(best_ride) }

  proof a_pedaler_is_always_aboard(town, arrivals)
  if missed_stop(town, arrivals, none) is some(stop) { return :unreachable(stop) }

  prove every rider: Rider { has_a_ride_to(town, destination(rider, town.year)) } by {
    a_reached_stop_has_a_ride(town, arrivals, destination(rider, town.year))
  }

  missed = missed_stop(town, arrivals, best.crew)

  // If these riders could get to all of their stops, one of them could hop off and leave fewer.
  // So there's always a stop to name.
  prove missed is not none by {
    someone_may_hop_off(best.crew, town.year)
    prove every rider: Rider {
      if may_hop_off(rider, best.crew, town.year) {
        not is_reached(town, arrivals, destination(rider, town.year), best.crew)
      }
    } by {
      the_fewest_never_get_there(town, arrivals, best.crew, rider)
    }
  }

  :stranded(missed else never, best.crew)
}

// The state with the fewest riders left aboard, and the earliest of those.
fn furthest(arrivals: Arrivals) -> State {
  proved require arrivals.has(ride.start)
  claim arrivals.has(result)
  claim every state, arrival in arrivals {
    (result.crew.count(), arrivals[result].clock) <= (state.crew.count(), arrival.clock)
  }

  var best = ride.start, best_score = (ride.start.crew.count(), arrivals[ride.start].clock)
  for state, arrival in arrivals {
    invariant arrivals.has(best) and best_score == (best.crew.count(), arrivals[best].clock)

    score = (state.crew.count(), arrival.clock)
    if score < best_score { (best, best_score) = (state, score) }
  }

  best
}

// A stop that these riders need and never get to. With none, it's one that no crew gets to.
fn missed_stop(town: Town, arrivals: Arrivals, aboard: Crew?) -> Place? {
  claim if result is some(stop) {
    is_needed(town, stop, aboard else crew.everyone)
      and not is_reached(town, arrivals, stop, aboard)
  }

  claim if result is none {
    every rider: Rider {
      if (aboard else crew.everyone).has(rider) {
        is_reached(town, arrivals, destination(rider, town.year), aboard)
      }
    }
  }

  left_out = Rider.all.filter(rider => {
    (aboard else crew.everyone).has(rider)
      and not is_reached(town, arrivals, destination(rider, town.year), aboard)
  })

  first = try left_out.min_by(rider => readiness(town, destination(rider, town.year)))
  destination(first, town.year)
}

// The least ready stop is named first, since its riders may be the load that blocks the others.
fn readiness(town: Town, stop: Place) -> (Bool, Bool) {
  (town.sites.has(stop), town.steps_to(stop).has(ride.start.tile))
}

fn is_reached(town: Town, arrivals: Arrivals, stop: Place, aboard: Crew?) -> Bool {
  site = town.sites.get(stop) else return false
  arrivals.any((state, _) => state.tile == site and (aboard is none or aboard == state.crew))
}
