import ./model
import ./sketch { drawn_town, fine_directions, fine_seconds, fine_town, town_along }

expect Chapter.all.size == last_year
expect [600, 601, 780, 781].map(seconds => chapter(1).stars(seconds)) == [3, 2, 2, 1]

test "every year can be finished with three stars, on that year's coins" {
  year: Year = each(1..=last_year)
  seconds = fine_seconds(year)
  var progress = Progress { town: fine_town(year) }
  progress.finish_year()
  expect progress.times[year] == seconds and chapter(year).stars(seconds) == 3
  expect progress.towns.values() == [fine_town(year)]
}

test "a year can't be finished without a trip" {
  var progress = Progress()
  progress.finish_year()
  expect progress == Progress()
}

test "when the last year is finished again, the quicker time counts" {
  (before, after) = each((600, 600), (1085, 1085), (1086, 1086), (1087, 1086), (2000, 1086))
  var progress = Progress { town: fine_town(last_year) }
  progress.times[7] = 999
  progress.times[8] = u32(before)
  progress.finish_year()
  expect progress.town.year == 8 and progress.times.values() == [999, u32(after)]
}

test "a quicker finish replaces the album's town, and an equal one only fills a gap" {
  (best, has_town, is_replaced) = each(
    (1085, true, false),
    (1086, true, false),
    (1087, true, true),
    (1085, false, false),
    (1086, false, true),
    (1087, false, true),
  )

  town = fine_town(last_year)
  var progress = Progress { town }
  progress.times[8] = u32(best)
  if has_town { progress.towns[8] = Town(year: 8) }
  before = copy progress
  progress.finish_year()
  if is_replaced {
    expect progress.towns[8] == town and progress.times[8] == 1086
  } else {
    expect progress == before
  }
}

test "each year has its own coins and targets" {
  years: List<Year> = [1, 2, 3, 4, 5, 6, 7, 8]
  expect years.map(year => Town(year: year).coins()) == [16, 28, 33, 38, 45, 55, 62, 70]
  expect years.map(year => chapter(year).three_star_minutes) == [10, 14, 13, 15, 14, 17, 19, 20]
  expect years.map(year => chapter(year).two_star_minutes) == [13, 18, 18, 21, 21, 25, 28, 32]
}

test "a visit to a year that has no town starts from the lane, on that year's coins" {
  year: Year = each(1..=last_year)
  var progress = Progress { town: Town(year: 8) }
  progress.times[year] = 999
  progress.go_back(year)
  expect progress.on_map() == town_along(year, "ne nw nursery nw ne village_school")
}

test "a year that hasn't been finished can't be visited" {
  var progress = Progress { town: fine_town(1) }
  progress.finish_year()
  before = copy progress
  progress.go_back(each(2, 3, 8))
  expect progress == before
}

// What the three-star towns' roads cost, from the first year on.
const fine_costs = [10, 19, 18, 20, 20, 32, 36, 33]

test "any year's town is copied whole to a year that can pay for it, and to no other" {
  (from, to): (Year, Year) = (each(1..=last_year), each(1..=last_year))
  var progress = Progress { town: town_along(8, "w w bakery") }
  progress.times[from] = 999
  progress.times[to] = 999
  progress.towns[from] = fine_town(from)
  progress.visit = town_along(to, "se se nursery")
  before = copy progress
  progress.use_town(from)
  if (from, to) is (2..=8, 1) | (6..=8, 2) | (7, 3) {
    expect progress == before
  } else {
    expect progress == Progress { ..before, visit: town_along(to, fine_directions(from)) }
    expect progress.on_map().coins() == Town(year: to).coins() - fine_costs[from - 1]
  }
}

test "a year that has no town in the album has nothing to copy" {
  var progress = Progress { town: fine_town(2) }
  progress.times[1] = 659
  before = copy progress
  progress.use_town(each(1, 2, 8))
  expect progress == before
}

type Play = build(seed: u32) | finish | go_back(Year) | come_back | use_town(Year) | reload

// The game as README.md tells it, timed by model.tests. It has to keep its own rules.
data PlainGame { present: Town, visit: Town? = none, album: Map<Year, (Int, Town?)> = Map() }

fn PlainGame.finish(edit self) {
  ridden = copy (@visit else @present)
  seconds = model.quickest(ridden) else return
  is_kept = match @album.get(ridden.year) {
    none => true
    some((best, none)) => seconds <= best
    some((best, some(_))) => seconds < best
  }

  if is_kept { @album[ridden.year] = (seconds, some(ridden)) }
  if @visit is none { @present.grow_older() }
}

// Draws the picture again on a clear map, piece by piece, and gives up if the coins run out.
fn PlainGame.use_town(edit self, year: Year) {
  some((_, some(pictured))) = @album.get(year) else return
  var drawn = Town(year: (@visit else @present).year)
  for link, road in pictured.roads {
    drawn.lay(link, road) catch :too_dear { return }
  }

  for place, tile in pictured.sites { drawn.build(place, tile) }
  if @visit is none { @present = drawn } else { @visit = drawn }
}

// The game starts with the three-star times. Those before `first_kept` are from an older save, and
// have no towns.
test "any game agrees with a plain one" (present: Year, first_kept: Year, plays: [Play; 16]) {
  set_time_limit(120s)
  var progress = Progress { town: fine_town(present) }
  var plain = PlainGame { present: progress.town }
  for year in 1..present {
    progress.times[year] = u32(fine_seconds(year))
    if year >= first_kept { progress.towns[year] = fine_town(year) }
    plain.album[year] = (fine_seconds(year), progress.towns.get(year))
  }

  for play in plays {
    match play {
      :build(seed) => {
        built = drawn_town((plain.visit else plain.present).year, seed)
        progress.rebuild(built)
        if plain.visit is none { plain.present = built } else { plain.visit = built }
      }
      :finish => {
        progress.finish_year()
        plain.finish()
      }
      :go_back(year) => {
        progress.go_back(year)
        if plain.album.get(year) is some((_, kept)) {
          plain.visit = kept else town_along(year, "ne nw nursery nw ne village_school")
        }
      }
      :come_back => {
        progress.return_to_present()
        plain.visit = none
      }
      :use_town(year) => {
        progress.use_town(year)
        plain.use_town(year)
      }
      :reload => progress = json.decode<Progress>(json.encode(progress))
    }

    expect progress.town == plain.present and progress.visit == plain.visit
    for year in 1..=last_year {
      page = progress.times.get(year).map(seconds => (Int(seconds), progress.towns.get(year)))
      expect page == plain.album.get(year)
    }
  }
}
