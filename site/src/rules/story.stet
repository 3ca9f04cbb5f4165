// The eight years of the game, and the player's progress through them.
import json { Json }
import ./family { Year, last_year }
import ./hex { Tile }
import ./morning { Morning }
import ./plan
import ./ride
import ./roads { Link }
import ./town { Town }
import ./valley

pub table Chapter | title: Str                   | three_star_minutes: u8 | two_star_minutes: u8 {
  first           | "All aboard"                 | 10                     | 13
  second          | "Over the river"             | 14                     | 18
  third           | "A third pair of legs"       | 13                     | 18
  fourth          | "The tuba"                   | 15                     | 21
  fifth           | "Sea legs"                   | 14                     | 21
  sixth           | "Running away to the circus" | 17                     | 25
  seventh         | "Goats"                      | 19                     | 28
  eighth          | "The top of the world"       | 20                     | 32
}

pub table news(year: Year) -> Str {
  1    => "They leave at eight. Give Mama and Papa somewhere to work, and streets to get there."
  2    => "Theo starts high school on the far bank, and all five have grown."
  3    => "Theo is twelve, and can pedal at last. Juno would rather learn up a tree."
  4    => "Bea has taken up the tuba. The family agrees that she should practice far away."
  5    => "Theo wants to build boats. Pip is too big for the nursery, and Bea can reach the pedals."
  6    => "Juno is joining the circus, but will be home for supper. Otto moves up to high school."
  7    => "Pip has met a goat, and thinks of nothing else. Otto can pedal now."
  else => "Theo is off to study the stars, and Otto takes his place at the boatyard."
}

pub fn chapter(year: Year) -> Chapter { Chapter.all[year - 1] }

// Any trip at all earns one star.
pub fn Chapter.stars(self, seconds: Int) -> Int {
  claim 1 <= result <= 3
  claim (result == 3) == (seconds <= @three_star_minutes * 60)
  claim (result >= 2) == (seconds <= @two_star_minutes * 60)

  if seconds <= Int(@three_star_minutes) * 60 { return 3 }
  if seconds <= Int(@two_star_minutes) * 60 { 2 } else { 1 }
}

// `town` is the present one. `times` has the length of the trip, in seconds, for each year that has
// been finished, and `towns` has the town that made it. A year that an older version finished has
// no town. `visit` is the town that's being worked on in a year that the player has gone back to.
pub type Progress {
  pub readonly town: Town,
  pub readonly times: Map<Year, u32> = Map(),
  pub readonly towns: Map<Year, Town> = Map(),
  pub readonly visit: Town? = none,
}
  claim every year, kept in @towns { kept.year == year and @times.has(year) }
  claim if @visit is some(visited) { @times.has(visited.year) }

pub Progress is Json

pub fn Progress.new() -> Progress { Progress { town: first_town(1) } }

pub fn Progress.on_map(self) -> Town {
  claim if @visit is some(visited) { identical(result, visited) } else { identical(result, @town) }

  @visit else @town
}

pub fn Progress.rebuild(edit self, take changed: Town) {
  require changed.year == @on_map().year
  claim if old @visit is none {
    identical(self, Progress { ..old self, town: old changed })
  } else {
    identical(self, Progress { ..old self, visit: old changed })
  }

  if @visit is none { @town = changed } else { @visit = changed }
}

// Only a year that has been finished can be visited. Any visit that's under way is dropped.
pub fn Progress.go_back(edit self, year: Year) {
  claim identical(@town, old @town) and identical(@times, old @times)
  claim identical(@towns, old @towns)
  claim if @times.has(year) {
    @visit is some(visited)
      and visited.year == year
      and if @towns.get(year) is some(kept) { identical(visited, kept) }
  } else {
    identical(self, old self)
  }

  if @times.has(year) { @visit = @towns.get(year) else first_town(year) }
}

pub fn Progress.return_to_present(edit self) {
  claim identical(self, Progress { ..old self, visit: none })

  @visit = none
}

// Copies the album's town for this year to the map, in place of all that's there. A later year's
// town may cost more than the year on the map has, and then nothing changes.
pub fn Progress.use_town(edit self, year: Year) {
  spec before = old @on_map()

  // The copy is exact, and is paid for by the coins in hand and those that the old roads give back.
  claim if @towns.get(year) is some(kept) and kept.cost() <= before.coins() + before.cost() {
    identical(@on_map().roads, kept.roads)
      and identical(@on_map().sites, kept.sites)
      and @on_map().coins() == before.coins() + before.cost() - kept.cost()
  } else {
    identical(self, old self)
  }

  // The player stays where they were, and nothing is lost but what was on the map.
  claim @on_map().year == before.year and (@visit is none) == (old @visit is none)
  claim identical(@times, old @times) and identical(@towns, old @towns)
  claim if old @visit is not none { identical(@town, old @town) }

  pictured = @towns.get(year) else return
  copied = pictured.in_year(@on_map().year) else return
  @rebuild(copied)
}

// The album has the same time and the same town for this year.
spec fn is_same_page(before: Progress, after: Progress, year: Year) -> Bool {
  after.times.get(year) == before.times.get(year)
    and identical(after.towns.get(year), before.towns.get(year))
}

// The album has a town for this year, and its quickest trip takes just the time that's with it.
spec fn is_true_page(progress: Progress, year: Year) -> Bool {
  kept = progress.towns.get(year) else return false
  seconds = progress.times.get(year) else return false
  kept.year == year and any points: List<ride.Waypoint> {
    plan.is_quickest_trip(kept, points) and plan.end_of(points).clock == seconds
  }
}

spec fn earns_its_place(progress: Progress, year: Year, seconds: Int) -> Bool {
  best = progress.times.get(year) else return true
  if progress.towns.has(year) { seconds < best } else { seconds <= best }
}

// Finishes the year that's on the map. A visited year or the last one can be finished again and
// again, and its quickest time is the one that counts.
pub fn Progress.finish_year(edit self) {
  spec ridden = old @on_map()
  spec has_trip = any points: List<ride.Waypoint> { ride.is_trip(ridden, points) }
  claim if not has_trip { identical(self, old self) }

  // The present moves on a year, unless this is a visit, which leaves it alone and goes on.
  claim if has_trip and old @visit is none { @town.year == min(old @town.year + 1, last_year) }
  claim if old @visit is not none { identical(@town, old @town) }
  claim identical(@visit, old @visit)

  // The album gets the quickest trip's time, unless it has a quicker one for this year.
  claim if has_trip {
    any points: List<ride.Waypoint> {
      plan.is_quickest_trip(ridden, points)
        and @times.get(ridden.year) is some(seconds)
        and seconds == match old @times.get(ridden.year) {
          some(best) => min(best, plan.end_of(points).clock)
          none => plan.end_of(points).clock
        }
    }
  }

  // The town goes in with a new or a quicker time. On a tie, it only fills a gap.
  claim if has_trip {
    any points: List<ride.Waypoint> {
      plan.is_quickest_trip(ridden, points)
        and if earns_its_place(old self, ridden.year, plan.end_of(points).clock) {
          @towns.get(ridden.year) is some(kept) and identical(kept, ridden)
        } else {
          is_same_page(old self, self, ridden.year)
        }
    }
  }

  // No time is ever put beside a town that doesn't make it.
  claim every year: Year {
    is_same_page(old self, self, year) or is_true_page(self, year)
  }

  // Finishing never makes a time in the album slower, or takes a star away.
  claim every year, before in old @times {
    @times.get(year) is some(after)
      and after <= before
      and chapter(year).stars(after) >= chapter(year).stars(before)
  }

  claim every year: Year { year == ridden.year or is_same_page(old self, self, year) }

  claim identical(@town.roads, old @town.roads) and identical(@town.sites, old @town.sites)

  finished = copy @on_map()
  morning = Morning(finished)
  if morning.trouble is not none { return }
  @keep_if_better(finished, u32(morning.end().clock))
  if @visit is none { @town.grow_older() }
}

// A tie keeps the older town, if the album has one.
fn Progress.keep_if_better(edit self, take finished: Town, seconds: u32) {
  year = finished.year
  if @times.get(year) is some(best) {
    if best < seconds or (best == seconds and @towns.has(year)) { return }
  }

  @times[year] = seconds
  @towns[year] = finished
}

const school_lane: List<Tile> = [valley.home, 68, 55, 41, 29]

// The game opens with one lane, so that there's something to copy. So does a visit to a year whose
// town wasn't kept.
fn first_town(year: Year) -> Town {
  var town = Town(year: year)
  {
    for i in 1..school_lane.size { town.lay(Link(school_lane[i - 1], school_lane[i]), :street) }
    town.build(:nursery, school_lane[2])
    town.build(:village_school, school_lane[4])
  } catch _ {
    panic("the first town keeps the rules")
  }

  town
}
