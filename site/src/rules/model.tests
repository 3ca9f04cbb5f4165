// A slow, plain timer of towns, to compare the family's answers with. It reads a town's roads and
// buildings and the land's heights. It has its own family, grid and search, and has to keep them.
import ./places { Place }
import ./town { Town }
import ./valley

// A person's weight is given for the first and last years, and their stop for every year.
data Person { age: Int, kg: (Int, Int), stops: [Place; 8] }

const people = [
  Person { age: 36, kg: (64, 64), stops: [:windmill; 8] },
  Person { age: 37, kg: (82, 82), stops: [:bakery; 8] },
  Person {
    age: 10,
    kg: (34, 62),
    stops: [
      :village_school, :high_school, :high_school, :high_school, :boatyard, :boatyard, :boatyard,
      :observatory,
    ],
  },
  Person {
    age: 8,
    kg: (27, 55),
    stops: [
      :village_school, :village_school, :village_school, :music_school, :music_school,
      :music_school, :music_school, :music_school,
    ],
  },
  Person {
    age: 6,
    kg: (22, 43),
    stops: [
      :village_school, :village_school, :village_school, :village_school, :village_school,
      :high_school, :high_school, :boatyard,
    ],
  },
  Person {
    age: 3,
    kg: (14, 35),
    stops: [
      :nursery, :nursery, :forest_school, :forest_school, :forest_school, :circus, :circus, :circus,
    ],
  },
  Person {
    age: 1,
    kg: (10, 24),
    stops: [
      :nursery, :nursery, :nursery, :nursery, :village_school, :village_school, :goat_farm,
      :goat_farm,
    ],
  },
]

pub data Passenger { kg: Int, can_pedal: Bool, stop: Place }

// At home, before they've moved, `previous` is the same as `tile`.
pub data Spot { previous: Int, tile: Int, aboard: List<Passenger> }

pub fn Spot.kg(self) -> Int { @aboard.sum(passenger => passenger.kg) }

fn Spot.pedalers(self) -> Int { @aboard.count(passenger => passenger.can_pedal) }

pub fn passengers(year: Int) -> List<Passenger> {
  people.map(person => Passenger {
    kg: person.kg.0 + (person.kg.1 - person.kg.0) * (year - 1) / 7,
    can_pedal: person.age + year - 1 >= 12,
    stop: person.stops[year - 1],
  })
}

fn bearing(from: Int, to: Int) -> F64 {
  east = F64(to % 13 - from % 13) + F64(to / 13 % 2 - from / 13 % 2) / 2.0
  south = F64(to / 13 - from / 13) * 0.866
  south.atan2(east) * 57.296
}

fn degrees_turned(spot: Spot, next: Int) -> Int {
  if spot.previous == spot.tile { return 0 }
  change = (bearing(spot.tile, next) - bearing(spot.previous, spot.tile)).abs()
  degrees = change.round().to_int() else panic("an angle is small")
  min(degrees, 360 - degrees)
}

fn seconds_to_pedal(spot: Spot, next: Int, is_ramp: Bool) -> Int? {
  percent = (valley.height(next) - valley.height(spot.tile)) * if is_ramp { 2 } else { 4 }
  for (above, limit) in [(4, 230), (6, 170), (8, 90)] {
    if percent > above and spot.kg() > limit { return none }
  }

  turning = match degrees_turned(spot, next) {
    0 => 0
    60 => 3
    120 if spot.kg() <= 190 => 12
    180 if spot.kg() <= 110 => 30
    else => return none
  }

  each_pushes = spot.kg() / spot.pedalers()
  turning + 25 + if percent < 0 { 0 } else { each_pushes / 4 + each_pushes * percent / 16 }
}

fn onward(town: Town, spot: Spot) -> List<(Spot, Int)> {
  var found = List<(Spot, Int)>()
  if spot.aboard.is_empty() { return found }
  for link, road in town.roads {
    for (from, next) in [(link.first, link.second), (link.second, link.first)] {
      if from != spot.tile { continue }
      seconds = seconds_to_pedal(spot, next, road == :ramp) else continue
      found.push((Spot { previous: from, tile: next, aboard: spot.aboard }, seconds))
    }
  }

  after = Spot { ..spot, aboard: spot.aboard.filter(it => town.sites.get(it.stop) != spot.tile) }
  if after != spot and (after.aboard.is_empty() or after.pedalers() > 0) { found.push((after, 20)) }
  found
}

const home = 81

// The earliest time at everywhere that they can get to, by Dijkstra's search.
pub fn times(town: Town) -> Map<Spot, Int> {
  var settled = Map<Spot, Int>()
  var open: List<(Spot, Int)> = [
    (Spot { previous: home, tile: home, aboard: passengers(town.year) }, 0),
  ]
  loop {
    open.sort_by(entry => -entry.1)
    (spot, clock) = open.pop() else return settled
    if settled.has(spot) { continue }
    for (next, seconds) in onward(town, spot) { open.push((next, clock + seconds)) }
    settled[spot] = clock
  }
}

pub fn quickest(town: Town) -> Int? {
  times(town).filter((spot, _) => spot.aboard.is_empty()).values().min()
}

// How many pieces of road lie between a stop and each tile that's joined to it.
pub fn pieces_from(town: Town, stop: Place) -> Map<Int, Int> {
  var pieces = Map<Int, Int>()
  pieces[town.sites.get(stop) else return pieces] = 0
  for round in 0..town.roads.size {
    for link, _ in town.roads {
      for (from, next) in [(link.first, link.second), (link.second, link.first)] {
        if pieces.get(from) == round and not pieces.has(next) { pieces[next] = round + 1 }
      }
    }
  }

  pieces
}
