// What can never happen on a ride, in the family's own terms. These don't go by the code that
// weighs a crew or chooses a limit, so a slip there can't make them true.
import ./family { Rider, destination }
import ./hex
import ./ride { State, Waypoint, is_leg, is_ride }
import ./roads { Link }
import ./town { Town }

spec fn kg_aboard(town: Town, state: State) -> Int {
  Rider.all.sum(rider => if state.crew.has(rider) { rider.kg(town.year) } else { 0 })
}

pub proof fn nobody_is_left_without_a_pedaler(town: Town, ride: [Waypoint]) {
  require is_ride(town, ride)
  claim every point in ride {
    point.state.crew.is_empty()
      or any rider: Rider { point.state.crew.has(rider) and rider.age(town.year) >= 12 }
  }
}

pub proof fn riders_hop_off_only_at_their_own_stop(
  town: Town,
  from: State,
  to: State,
  seconds: Int,
) {
  require is_leg(town, from, to, seconds)
  claim every rider: Rider {
    if from.crew.has(rider) != to.crew.has(rider) {
      from.crew.has(rider)
        and from.tile == to.tile
        and town.sites.get(destination(rider, town.year)) == from.tile
    }
  }
}

pub proof fn no_slope_is_too_steep_for_those_aboard(
  town: Town,
  from: State,
  to: State,
  seconds: Int,
) {
  require is_leg(town, from, to, seconds) and from.tile != to.tile
  claim town.roads.get(Link(from.tile, to.tile)) is some(road)
    and bears(road.grade(from.tile, to.tile), kg_aboard(town, from))
}

spec fn bears(grade: Int, kg: Int) -> Bool {
  grade <= 4
    or (grade <= 6 and kg <= 230)
    or (grade <= 8 and kg <= 170)
    or (grade <= 12 and kg <= 90)
}

pub proof fn no_corner_is_too_sharp_for_those_aboard(
  town: Town,
  from: State,
  to: State,
  seconds: Int,
) {
  require is_leg(town, from, to, seconds)

  // A stop gives them no chance to turn the bicycle around.
  claim if from.tile == to.tile {
    from.heading == to.heading
  } else {
    to.heading is some(heading) and hex.neighbor(from.tile, heading) == to.tile
  }

  claim if from.heading is some(before) and to.heading is some(after) {
    match hex.corner(before, after) {
      :sharp => kg_aboard(town, from) <= 190
      :u_turn => kg_aboard(town, from) <= 110
      else => true
    }
  }
}
