// The seven riders: how they grow, and where each has to go in each year.
import ./places { Place }

pub const last_year = 8
pub const pedaling_age = 12

pub type Year = Int where 1 <= it <= last_year

// They're in the order of their seats, from the front.
pub table Rider | title: Str | first_age: u8 | first_kg: u8 | kg_a_year: u8 {
  mama          | "Mama"     | 36            | 64           | 0
  theo          | "Theo"     | 10            | 34           | 4
  bea           | "Bea"      | 8             | 27           | 4
  otto          | "Otto"     | 6             | 22           | 3
  juno          | "Juno"     | 3             | 14           | 3
  pip           | "Pip"      | 1             | 10           | 2
  papa          | "Papa"     | 37            | 82           | 0
}

pub fn Rider.age(self, year: Year) -> Int { Int(@first_age) + year - 1 }
pub fn Rider.kg(self, year: Year) -> Int { Int(@first_kg) + Int(@kg_a_year) * (year - 1) }
pub fn Rider.can_pedal(self, year: Year) -> Bool { @age(year) >= pedaling_age }

pub table destination(rider: Rider, year: Year) -> Place {
  :mama | _     => :windmill
  :papa | _     => :bakery
  :theo | 1     => :village_school
  :theo | 2..=4 => :high_school
  :theo | 5..=7 => :boatyard
  :theo | _     => :observatory
  :bea  | 1..=3 => :village_school
  :bea  | _     => :music_school
  :otto | 1..=5 => :village_school
  :otto | 6..=7 => :high_school
  :otto | _     => :boatyard
  :juno | 1..=2 => :nursery
  :juno | 3..=5 => :forest_school
  :juno | _     => :circus
  :pip  | 1..=4 => :nursery
  :pip  | 5..=6 => :village_school
  :pip  | _     => :goat_farm
}

// The places where someone has to be dropped in this year.
pub fn stops(year: Year) -> List<Place> {
  Place.all.filter(place => Rider.all.any(rider => destination(rider, year) == place))
}

pub fn bound_for(place: Place, year: Year) -> List<Rider> {
  Rider.all.filter(rider => destination(rider, year) == place)
}
