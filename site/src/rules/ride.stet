// The moves of a morning's ride. They're proved against the rulebook, and so is the search.
import ./bicycle { Grade }
import ./crew { Crew, everyone }
import ./family
import ./hex { Corner, Heading, Tile }
import ./places { Place }
import ./roads { Link }
import ./rulebook { may_pedal, may_stop }
import ./town { Town }
import ./valley

// Where the bicycle is, which way it last rode, and who is on it.
pub data State { tile: Tile, heading: Heading?, crew: Crew }

// They can set off from home in any direction.
pub const start = State { tile: valley.home, heading: none, crew: everyone }

claim start.tile == valley.home and start.heading is none
claim every rider: family.Rider { start.crew.has(rider) }

type Move = pedal(Heading) | hop_off

const moves: List<Move> = [
  :hop_off, :pedal(:east), :pedal(:south_east), :pedal(:south_west), :pedal(:west),
  :pedal(:north_west), :pedal(:north_east),
]

// Where one move leads, and how long it takes.
pub data Leg { to: State, seconds: Int } where 0 < seconds < 1000

// A ride is a list of these. The clock counts seconds since they left home.
pub data Waypoint { state: State, clock: Int }

pub fn State.corner_toward(self, heading: Heading) -> Corner {
  hex.corner(@heading else heading, heading)
}

// All that the family can do next.
pub fn legs_from(town: Town, from: State) -> List<Leg> {
  claim every leg in result { is_leg(town, from, leg.to, leg.seconds) }
  claim every to: State {
    every seconds: Int {
      if is_leg(town, from, to, seconds) {
        any leg in result { leg.to == to and leg.seconds == seconds }
      }
    }
  }

  moves.filter_map(move => try_move(town, from, move))
}

// Returns none if the rules don't allow this move.
fn try_move(town: Town, state: State, move: Move) -> Leg? {
  match move {
    :pedal(heading) => pedal(town, state, heading)
    :hop_off => hop_off(town, state)
  }
}

fn pedal(town: Town, state: State, heading: Heading) -> Leg? {
  claim every leg: Leg {
    (result == leg) == (leg.to.heading == heading and may_pedal(town, state, leg.to, leg.seconds))
  }

  next = try hex.neighbor(state.tile, heading)
  grade = try town.grade(state.tile, next)
  corner = state.corner_toward(heading)
  if state.crew.pedalers(town.year) == 0 { return none }
  if not bicycle.can_climb(state.crew, town.year, grade) { return none }
  if not bicycle.can_turn(state.crew, town.year, corner) { return none }

  Leg {
    to: State { tile: next, heading, crew: state.crew },
    seconds: bicycle.turning_seconds(corner) + bicycle.riding_seconds(state.crew, town.year, grade),
  }
}

fn hop_off(town: Town, state: State) -> Leg? {
  claim every leg: Leg {
    (result == leg) == may_stop(town, state, leg.to, leg.seconds)
  }

  place = try town.place_at(state.tile)
  left = state.crew.after_stop(place, town.year)
  if left == state.crew { return none }
  if not left.is_empty() and left.pedalers(town.year) == 0 { return none }

  Leg { to: State { ..state, crew: left }, seconds: bicycle.seconds_to_hop_off }
}

pub spec fn is_leg(town: Town, from: State, to: State, seconds: Int) -> Bool {
  opaque

  claim if result { 0 < seconds < 1000 }

  may_pedal(town, from, to, seconds) or may_stop(town, from, to, seconds)
}

// A ride leaves home with everyone aboard, and makes only moves that the rules allow.
pub spec fn is_ride(town: Town, ride: [Waypoint]) -> Bool {
  ride.size > 0 and ride[0].state == start and ride[0].clock == 0 and every i in 1..ride.size {
    is_leg(town, ride[i - 1].state, ride[i].state, ride[i].clock - ride[i - 1].clock)
  }
}

// A trip is a ride that drops everyone off.
pub spec fn is_trip(town: Town, ride: [Waypoint]) -> Bool {
  is_ride(town, ride) and ride[ride.size - 1].state.crew.is_empty()
}

pub proof fn riders_may_hop_off_at_their_stop(town: Town, state: State, stop: Place) {
  spec left = state.crew.after_stop(stop, town.year)

  require town.sites.get(stop) == state.tile and left != state.crew
  require left.is_empty() or left.pedalers(town.year) > 0

  claim is_leg(town, state, State { ..state, crew: left }, 20)
}

pub spec fn is_open(town: Town, state: State, heading: Heading, next: Tile) -> Bool {
  hex.neighbor(state.tile, heading) == next
    and town.grade(state.tile, next) is some(grade)
    and bicycle.can_climb(state.crew, town.year, grade)
    and bicycle.can_turn(state.crew, town.year, state.corner_toward(heading))
}

pub proof fn riders_may_take_an_open_road(town: Town, state: State, heading: Heading, next: Tile) {
  require is_open(town, state, heading, next) and state.crew.pedalers(town.year) > 0
  claim any seconds: Int {
    is_leg(town, state, State { tile: next, heading, crew: state.crew }, seconds)
  }

  prove pedal(town, state, heading) is some(leg)
    and is_leg(town, state, State { tile: next, heading, crew: state.crew }, leg.seconds)
}
