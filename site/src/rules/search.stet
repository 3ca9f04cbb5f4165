// Finds every state that the family can get to, and the quickest ride to each.
import ./ride { State, Waypoint, is_leg, is_ride, start }
import ./town { Town }

part proofs/search

// The earliest known time at a state, the state just before it, and how long that last move took.
pub data Arrival { clock: Int, from: State, seconds: Int }

pub type Arrivals = Map<State, Arrival>

pub spec fn arrives_by(arrivals: Arrivals, state: State, clock: Int) -> Bool {
  arrivals.get(state) is some(arrival) and arrival.clock <= clock
}

// No time is too good to be true, since each leads back to the start by real moves.
pub spec fn is_sound(town: Town, arrivals: Arrivals) -> Bool {
  arrives_by(arrivals, start, 0) and every state, arrival in arrivals {
    arrival.clock >= 0 and (state == start or is_earned(town, arrivals, state, arrival))
  }
}

pub spec fn is_earned(town: Town, arrivals: Arrivals, state: State, arrival: Arrival) -> Bool {
  is_leg(town, arrival.from, state, arrival.seconds)
    and arrives_by(arrivals, arrival.from, arrival.clock - arrival.seconds)
}

// No move from this state gets anywhere sooner than is already known.
pub spec fn is_settled(town: Town, arrivals: Arrivals, state: State, clock: Int) -> Bool {
  every to: State {
    every seconds: Int {
      if is_leg(town, state, to, seconds) { arrives_by(arrivals, to, clock + seconds) }
    }
  }
}

pub spec fn is_explored(town: Town, arrivals: Arrivals) -> Bool {
  is_sound(town, arrivals)
    and every state, arrival in arrivals { is_settled(town, arrivals, state, arrival.clock) }
}

// This is Bellman and Ford's search. Each round follows the moves from the states whose times
// improved in the last one.
pub fn explore(town: Town) -> Arrivals {
  claim is_explored(town, result)
  claim terminates
  claim never panics

  var arrivals = Arrivals(), waiting = Set<State>()
  arrivals[start] = Arrival { clock: 0, from: start, seconds: 0 }
  waiting.add(start)
  while not waiting.is_empty() {
    invariant is_sound(town, arrivals) and is_in_bounds(arrivals)
    invariant every state in waiting { arrivals.has(state) }
    invariant every state, arrival in arrivals {
      waiting.has(state) or is_settled(town, arrivals, state, arrival.clock)
    }

    decreases (state_count - arrivals.size, total_clock(arrivals), waiting.size)

    spec before = arrivals
    var improved = Set<State>()
    for from in waiting {
      invariant is_sound(town, arrivals) and is_in_bounds(arrivals)
      invariant every state in waiting { arrivals.has(state) }
      invariant every state in improved { arrivals.has(state) }
      invariant has_progressed(before, arrivals, improved.size > 0)
      invariant every state, arrival in arrivals {
        _rest.has(state) or improved.has(state) or is_settled(town, arrivals, state, arrival.clock)
      }

      follow_moves(town, from, edit arrivals, edit improved)
    }

    waiting = improved
  }

  arrivals
}

// Times have only got earlier, and each state whose time has changed is in `improved`.
spec fn has_improved(before: Arrivals, after: Arrivals, improved: Set<State>) -> Bool {
  (every state, arrival in before { arrives_by(after, state, arrival.clock) })
    and every state, arrival in after { improved.has(state) or before.get(state) == arrival }
}

fn follow_moves(town: Town, from: State, edit arrivals: Arrivals, edit improved: Set<State>) {
  proved require is_sound(town, arrivals) and is_in_bounds(arrivals) and arrivals.has(from)
  proved require every state in improved { arrivals.has(state) }
  claim is_in_bounds(arrivals) and every state in improved { arrivals.has(state) }
  claim has_progressed(old arrivals, arrivals, improved.size > old improved.size)
  claim is_sound(town, arrivals) and has_improved(old arrivals, arrivals, improved)
  claim every state in old improved { improved.has(state) }
  claim (old arrivals).get(from) is some(arrival)
    and is_settled(town, arrivals, from, arrival.clock)

  departure = arrivals[from].clock
  legs = ride.legs_from(town, from)
  for done, leg in legs {
    invariant is_sound(town, arrivals) and has_improved(old arrivals, arrivals, improved)
    invariant every state in old improved { improved.has(state) }
    invariant is_in_bounds(arrivals) and every state in improved { arrivals.has(state) }
    invariant has_progressed(old arrivals, arrivals, improved.size > old improved.size)
    invariant every i in 0..done {
      arrives_by(arrivals, legs[i].to, departure + legs[i].seconds)
    }

    clock = departure + leg.seconds
    if arrivals.get(leg.to) is some(known) and known.clock <= clock { continue }
    arrivals[leg.to] = Arrival { clock, from, seconds: leg.seconds }
    improved.add(leg.to)
    proof there_are_only_so_many_states(arrivals)
  }
}

// The quickest ride from home to a state that was reached.
pub fn ride_to(town: Town, arrivals: Arrivals, state: State) -> List<Waypoint> {
  proved require is_explored(town, arrivals) and arrivals.has(state)
  claim is_ride(town, result)
  claim result[result.size - 1] == Waypoint { state, clock: arrivals[state].clock }
  claim terminates
  decreases arrivals[state].clock

  arrival = arrivals[state]
  var points = if state == start { List<Waypoint>() } else { ride_to(town, arrivals, arrival.from) }
  points.push(Waypoint { state, clock: arrival.clock })
  points
}

pub proof fn no_ride_is_quicker(town: Town, arrivals: Arrivals, points: [Waypoint], index: Int) {
  require is_explored(town, arrivals) and is_ride(town, points) and 0 <= index < points.size
  claim arrives_by(arrivals, points[index].state, points[index].clock)

  if index > 0 { no_ride_is_quicker(town, arrivals, points, index - 1) }
}
