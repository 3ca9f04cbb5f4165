import ./sketch { at, lay }

fn without(stops: [Place], year: family.Year = 1) -> Crew {
  var left = everyone
  for place in stops { left = left.after_stop(place, year) }
  left
}

test "a hill that stops a full bicycle can be climbed by fewer, or by a ramp" {
  var town = Town()
  lay(edit town, :street, [(3, 5), (4, 5)])
  full = State { tile: at(3, 5), heading: :east, crew: everyone }
  fewer = State { ..full, crew: without([:village_school]) }
  expect try_move(town, full, :pedal(:east)) is none
  expect try_move(town, fewer, :pedal(:east))?.seconds == 25 + 21 + 42

  lay(edit town, :ramp, [(3, 5), (4, 5)])
  expect try_move(town, full, :pedal(:east))?.seconds == 25 + 31 + 31
}

test "anyone can freewheel down a hill" {
  var town = Town()
  lay(edit town, :street, [(3, 5), (4, 5)])
  top = State { tile: at(4, 5), heading: :south_west, crew: everyone }
  expect try_move(town, top, :pedal(:west))?.seconds == 25 + 3
}

fn corners_for(aboard: Crew) -> List<Corner> {
  var town = Town()
  lay(edit town, :street, [(4, 6), (5, 6)])
  arrivals = [Heading.east, :south_east, :south_west, :west].map(heading => State {
    tile: at(4, 6),
    heading,
    crew: aboard,
  })

  arrivals
    .filter(state => try_move(town, state, :pedal(:east)) is not none)
    .map(state => state.corner_toward(:east))
}

test "corners open up as riders hop off" {
  expect corners_for(everyone) == [:straight, :bend]
  expect corners_for(without([:bakery])) == [:straight, :bend, :sharp]
  expect corners_for(without([:bakery, :village_school])) == [:straight, :bend, :sharp, :u_turn]
}

test "the second parent stays aboard until Theo is old enough to pedal" {
  year: family.Year = each(2, 3)
  var town = Town(year: year)
  town.build(:bakery, at(1, 6))
  state = State { tile: at(1, 6), heading: :west, crew: without([:windmill], year: year) }
  expect (try_move(town, state, :hop_off) is none) == (year == 2)
}
