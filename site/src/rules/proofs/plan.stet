// Lemmas to show that a family with no trip always has a stop to name, and how far they get.
part of plan

spec fn may_hop_off(rider: Rider, aboard: Crew, year: family.Year) -> Bool {
  left = aboard.after_stop(destination(rider, year), year)
  aboard.has(rider) and (left.is_empty() or left.pedalers(year) > 0)
}

// Anyone may go who isn't bound for a pedaler's stop, and if there's nobody like that, they all
// may.
proof fn someone_may_hop_off(aboard: Crew, year: family.Year) {
  require aboard.pedalers(year) > 0
  claim any rider: Rider { may_hop_off(rider, aboard, year) }
}

proof fn the_fewest_never_get_there(town: Town, arrivals: Arrivals, fewest: Crew, rider: Rider) {
  require is_explored(town, arrivals) and may_hop_off(rider, fewest, town.year)
  require every state, _ in arrivals { state.crew.count() >= fewest.count() }
  claim not is_reached(town, arrivals, destination(rider, town.year), fewest)

  stop = destination(rider, town.year)
  left = fewest.after_stop(stop, town.year)
  prove left.count() < fewest.count()
  prove every state, _ in arrivals {
    if state.crew == fewest and town.sites.get(stop) == state.tile {
      ride.is_leg(town, state, State { ..state, crew: left }, 20)
    }
  } by {
    ride.riders_may_hop_off_at_their_stop(town, state, stop)
  }
}

proof fn a_pedaler_is_always_aboard(town: Town, arrivals: Arrivals) {
  require is_explored(town, arrivals)
  claim every state, _ in arrivals {
    state.crew.is_empty() or state.crew.pedalers(town.year) > 0
  } by {
    promises.nobody_is_left_without_a_pedaler(town, way_to(town, arrivals, state).points)
  }
}

proof fn a_reached_stop_has_a_ride(town: Town, arrivals: Arrivals, stop: Place) {
  require is_explored(town, arrivals) and is_reached(town, arrivals, stop, none)
  claim has_a_ride_to(town, stop)

  prove every state, _ in arrivals {
    if town.sites.get(stop) == state.tile {
      gets_to(town, way_to(town, arrivals, state).points, stop)
    }
  }
}

// This is search.ride_to for proofs, where memory can't run out.
spec fn way_to(town: Town, arrivals: Arrivals, state: State) -> Route {
  require is_explored(town, arrivals) and arrivals.has(state)
  claim is_ride(town, result.points)
  claim end_of(result.points) == Waypoint { state, clock: arrivals[state].clock }
  decreases arrivals[state].clock

  here = Waypoint { state, clock: arrivals[state].clock }
  if state == ride.start { return Route { points: [here] } }
  Route { points: way_to(town, arrivals, arrivals[state].from).points + [here] }
}
