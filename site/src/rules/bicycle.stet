// What the bicycle can do with a given crew aboard, and how long that takes.
import ./crew { Crew, everyone }
import ./family { Rider, Year }
import ./hex { Corner }

// A slope in percent. It's negative downhill.
pub type Grade = Int where -steepest_grade <= it <= steepest_grade

pub const gentle_grade = 4
pub const steepest_grade = 12
pub const seconds_to_hop_off = 20

// The most that the riders may weigh on a slope, or none if any load can ride it.
pub fn climb_limit(grade: Grade) -> Int? {
  if grade <= gentle_grade { return none }
  match grade {
    5..=6 => 230
    7..=8 => 170
    else => 90
  }
}

// The most that the riders may weigh at a corner, or none if any load can take it.
pub table corner_limit(corner: Corner) -> Int? {
  :straight or :bend => none
  :sharp             => 190
  :u_turn            => 110
}

pub fn can_climb(crew: Crew, year: Year, grade: Grade) -> Bool {
  crew.kg(year) <= (climb_limit(grade) else return true)
}

pub fn can_turn(crew: Crew, year: Year, corner: Corner) -> Bool {
  crew.kg(year) <= (corner_limit(corner) else return true)
}

// The time from one tile to the next. Downhill they freewheel, and otherwise it depends on how much
// each pair of legs has to push.
pub fn riding_seconds(crew: Crew, year: Year, grade: Grade) -> Int {
  proved require crew.pedalers(year) > 0
  claim 0 < result < 600

  if grade < 0 { return 25 }
  burden = crew.kg(year) / crew.pedalers(year)
  25 + burden / 4 + burden * grade / 16
}

pub table turning_seconds(corner: Corner) -> Int {
  :straight => 0
  :bend     => 3
  :sharp    => 12
  :u_turn   => 30
}

pub proof fn a_full_bicycle_needs_gentle_streets(year: Year, grade: Grade, corner: Corner) {
  claim can_climb(everyone, year, grade) == (grade <= 4)
  claim can_turn(everyone, year, corner) == (corner is :straight | :bend)
}

pub proof fn fewer_riders_are_never_clumsier(more: Crew, fewer: Crew, year: Year) {
  require every rider: Rider {
    if fewer.has(rider) { more.has(rider) }
  }

  claim every grade: Grade {
    if can_climb(more, year, grade) { can_climb(fewer, year, grade) }
  }

  claim every corner: Corner {
    if can_turn(more, year, corner) { can_turn(fewer, year, corner) }
  }
}

pub proof fn one_rider_can_go_anywhere(crew: Crew, alone: Rider, year: Year) {
  require every rider: Rider { crew.has(rider) == (rider == alone) }
  claim every grade: Grade { can_climb(crew, year, grade) }
  claim every corner: Corner { can_turn(crew, year, corner) }
}
