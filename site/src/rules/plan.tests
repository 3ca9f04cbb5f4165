import ./sketch { at, town_along }

fn plan_for(town: Town) -> Plan { choose(town, search.explore(town)) }

// Each stop in the order that it's made, with the time at which they've finished there.
fn stops_made(town: Town) -> List<(Place, Int)> {
  :trip(points) = plan_for(town) else return []
  var stops = List<(Place, Int)>()
  for i in 1..points.size {
    if points[i].state.crew == points[i - 1].state.crew { continue }
    stops.push((town.place_at(points[i].state.tile) else panic("no stop"), points[i].clock))
  }

  stops
}

const school_run = "ne ne nursery ne ne village_school nw w windmill"

test "the family drops everyone off, and can climb to the windmill once the children are gone" {
  town = town_along(1, "{school_run} sw sw sw bakery")
  expect stops_made(town)
    == [(:nursery, 132), (:village_school, 286), (:windmill, 452), (:bakery, 570)]
}

test "a stop that hasn't been built, or has no street, is named" {
  var town = town_along(1, school_run)
  expect plan_for(town) == :unreachable(:bakery)
  town.build(:bakery, at(1, 6))
  expect plan_for(town) == :unreachable(:bakery)
}

test "the little ones are never the last aboard, even if the nursery is the last on the street" {
  town = town_along(1, "nw nw bakery ne ne ne^ windmill e e village_school se se nursery")
  expect stops_made(town).map(stop => stop.0) == [:bakery, :village_school, :nursery, :windmill]
}

test "a child who can pedal may be the last aboard" {
  street = "w nw bakery ne ne forest_school ne ne^ windmill e e village_school se se nursery"
  expect stops_made(town_along(2, "{street} e e high_school")).last()?.0 == :windmill
  expect stops_made(town_along(3, "{street} e e high_school")).last()?.0 == :high_school
}

test "dead ends can each be reached, but not in one trip" {
  spokes = "w w bakery home se se nursery home e e e e e high_school"
  town = town_along(2, "{spokes} home ne nw nw ne village_school nw^ w windmill")
  :stranded(stop, left) = plan_for(town) else panic("they should be stranded")
  expect (stop, left.riders()) == (:high_school, [:theo, :juno, :pip, :papa])
}

test "a missing school is named before the hill that its pupil makes them too heavy for" {
  var town = town_along(2, "ne nw nursery nw ne village_school ne nw windmill se sw sw w bakery")
  expect plan_for(town) == :unreachable(:high_school)
  town.build(:high_school, at(8, 2))
  expect plan_for(town) == :unreachable(:high_school)
}
