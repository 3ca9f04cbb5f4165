import ./sketch { at, lay }

// The flat way has a second bend, so it takes 238 seconds.
test "the quicker of two ways wins, even by three seconds" {
  var town = Town(year: 2)
  lay(edit town, :street, [(3, 6), (3, 5)])
  lay(edit town, :ramp, [(3, 5), (4, 5), (5, 5)])
  lay(edit town, :street, [(3, 6), (4, 6), (5, 6), (5, 5), (6, 5)])
  arrivals = explore(town)
  points = ride_to(town, arrivals, State { ..start, tile: at(6, 5), heading: :east })
  expect points.map(point => point.state.tile) == [at(3, 6), at(3, 5), at(4, 5), at(5, 5), at(6, 5)]
  expect points.map(point => point.clock) == [0, 58, 152, 177, 235]
}

test "with no streets, they stay at home" { expect explore(Town()).keys() == [start] }
