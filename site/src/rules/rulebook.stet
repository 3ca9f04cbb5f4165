// The moves that README.md allows, and the time that each takes. The family's moves are proved to
// be exactly these. Keep this apart from the code that finds a slope, a corner, a load, a limit or
// a time, or one slip would change both.
import ./family { Rider, Year, destination }
import ./geometry
import ./hex { Heading, Tile }
import ./ride { State }
import ./roads { Link, Road }
import ./town { Town }
import ./valley

spec fn road_between(town: Town, from: Tile, to: Tile) -> Road? {
  town.roads.get(
    if from < to { Link { first: from, second: to } } else { Link { first: to, second: from } }
  )
}

spec fn percent_up(road: Road, from: Tile, to: Tile) -> Int {
  terraces = valley.height(to) - valley.height(from)
  if road == :ramp { 2 * terraces } else { 4 * terraces }
}

// They can leave home in any direction.
spec fn degrees_turned(state: State, heading: Heading) -> Int {
  if state.heading is some(before) { geometry.degrees_between(before, heading) } else { 0 }
}

spec fn kg_aboard(state: State, year: Year) -> Int {
  Rider.all.sum(rider => if state.crew.has(rider) { rider.kg(year) } else { 0 })
}

spec fn pedalers_aboard(state: State, year: Year) -> Int {
  Rider.all.count(rider => state.crew.has(rider) and rider.age(year) >= 12)
}

spec fn is_light_enough(kg: Int, percent: Int, degrees: Int) -> Bool {
  (percent <= 4 or kg <= 230)
    and (percent <= 6 or kg <= 170)
    and (percent <= 8 or kg <= 90)
    and (degrees <= 60 or kg <= 190)
    and (degrees <= 120 or kg <= 110)
}

spec fn seconds_to_ride(kg_each: Int, percent: Int, degrees: Int) -> Int {
  effort = if percent < 0 { 0 } else { kg_each / 4 + kg_each * percent / 16 }
  25 + effort + match degrees {
    0 => 0
    60 => 3
    120 => 12
    else => 30
  }
}

pub spec fn may_pedal(town: Town, from: State, to: State, seconds: Int) -> Bool {
  heading = to.heading else return false
  road = road_between(town, from.tile, to.tile) else return false
  (kg, pedalers) = (kg_aboard(from, town.year), pedalers_aboard(from, town.year))
  (percent, degrees) = (percent_up(road, from.tile, to.tile), degrees_turned(from, heading))

  geometry.leads(from.tile, heading, to.tile)
    and to.crew == from.crew
    and pedalers > 0
    and is_light_enough(kg, percent, degrees)
    and seconds == seconds_to_ride(kg / pedalers, percent, degrees)
}

pub spec fn may_stop(town: Town, from: State, to: State, seconds: Int) -> Bool {
  (to.tile, to.heading, seconds) == (from.tile, from.heading, 20)
    and to.crew != from.crew
    and (every rider: Rider {
      to.crew.has(rider)
        == (from.crew.has(rider) and town.sites.get(destination(rider, town.year)) != from.tile)
    })
    and (is_empty(to) or pedalers_aboard(to, town.year) > 0)
}

spec fn is_empty(state: State) -> Bool {
  every rider: Rider { not state.crew.has(rider) }
}
