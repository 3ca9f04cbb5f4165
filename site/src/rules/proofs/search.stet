// Why the search ends: each round reaches a new state, or makes a time earlier, or is the last.
part of search

// Each tile, with one of six headings or none, and any set of the seven riders.
const state_count = 130 * 7 * 128

spec fn total_clock(arrivals: Arrivals) -> Int { arrivals.values().sum(arrival => arrival.clock) }

// No move takes 1000 seconds, and no ride that's kept comes to a state twice.
spec fn is_in_bounds(arrivals: Arrivals) -> Bool {
  arrivals.size <= state_count
    and every _, arrival in arrivals { arrival.clock <= 1000 * arrivals.size }
}

spec fn has_progressed(before: Arrivals, after: Arrivals, is_strict: Bool) -> Bool {
  after.size > before.size
    or (after.size == before.size
      and total_clock(after) + (if is_strict { 1 } else { 0 }) <= total_clock(before))
}

spec fn number_of(state: State) -> Int {
  facing = if state.heading is some(heading) { Int(heading) } else { 6 }
  (state.tile * 7 + facing) * 128 + state.crew.number()
}

proof fn there_are_only_so_many_states(arrivals: Arrivals) {
  claim arrivals.size <= state_count

  pigeonhole_in_range(arrivals.keys(), number_of, 0, state_count)
}
