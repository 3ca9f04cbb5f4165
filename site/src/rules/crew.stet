// Who is aboard the bicycle.
import ./family { Rider, Year, destination }
import ./places { Place }

// There's a bit for each seat, since the search for a trip keeps thousands of these.
pub type Crew { seats: u8 } where seats < 128

pub const everyone = Crew { seats: 127 }

table seat(rider: Rider) -> u8 {
  :mama => 1
  :theo => 2
  :bea  => 4
  :otto => 8
  :juno => 16
  :pip  => 32
  :papa => 64
}

pub fn Crew.has(self, rider: Rider) -> Bool { @seats & seat(rider) != 0 }

pub fn Crew.riders(self) -> List<Rider> {
  claim every rider: Rider {
    result.count(other => other == rider) == if @has(rider) { 1 } else { 0 }
  }

  Rider.all.filter(rider => @has(rider))
}

pub fn Crew.count(self) -> Int {
  claim result >= 0 and (result == 0) == @is_empty()
  claim result == Rider.all.sum(rider => if @has(rider) { 1 } else { 0 })

  Rider.all.count(rider => @has(rider))
}

pub fn Crew.is_empty(self) -> Bool {
  claim result == every rider: Rider { not @has(rider) }

  @seats == 0
}

pub fn Crew.kg(self, year: Year) -> Int {
  claim 0 <= result <= 400

  Rider.all.sum(rider => if @has(rider) { rider.kg(year) } else { 0 })
}

pub fn Crew.pedalers(self, year: Year) -> Int {
  claim 0 <= result <= 7
  claim (result > 0) == any rider: Rider { @has(rider) and rider.can_pedal(year) }

  Rider.all.count(rider => @has(rider) and rider.can_pedal(year))
}

// Who is left once everyone who is going to this place has hopped off.
pub fn Crew.after_stop(self, place: Place, year: Year) -> Crew {
  claim every rider: Rider {
    result.has(rider) == (@has(rider) and destination(rider, year) != place)
  }

  var seats = @seats
  for rider in Rider.all {
    if destination(rider, year) == place { seats &= ~seat(rider) }
  }

  Crew { seats }
}

claim every rider: Rider { everyone.has(rider) }

pub proof fn a_crew_is_just_its_riders(one: Crew, other: Crew) {
  claim one == other or any rider: Rider { one.has(rider) != other.has(rider) }
}

pub spec fn Crew.number(self) -> Int { @seats }
