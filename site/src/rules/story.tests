import ./sketch { fine_town, town_along }

expect Chapter.all.size == last_year
expect [600, 601, 780, 781].map(seconds => chapter(1).stars(seconds)) == [3, 2, 2, 1]

test "every year can be finished with three stars, on that year's coins" {
  year: Year = each(1..=last_year)
  (directions, seconds) = fine_town(year)
  var progress = Progress { town: town_along(year, directions) }
  progress.finish_year()
  expect progress.times[year] == seconds and chapter(year).stars(seconds) == 3
  expect progress.towns.values() == [town_along(year, directions)]
}

test "a year can't be finished without a trip" {
  var progress = Progress()
  progress.finish_year()
  expect progress == Progress()
}

test "when the last year is finished again, the quicker time counts" {
  (before, after) = each((600, 600), (1085, 1085), (1086, 1086), (1087, 1086), (2000, 1086))
  var progress = Progress { town: town_along(last_year, fine_town(last_year).0) }
  progress.times[7] = 999
  progress.times[8] = u32(before)
  progress.finish_year()
  expect progress.town.year == 8 and progress.times.values() == [999, u32(after)]
}

test "a quicker finish replaces the album's town, and an equal one only fills a gap" {
  (best, has_town, is_replaced) = each(
    (1085, true, false),
    (1086, true, false),
    (1087, true, true),
    (1085, false, false),
    (1086, false, true),
    (1087, false, true),
  )

  town = town_along(last_year, fine_town(last_year).0)
  var progress = Progress { town }
  progress.times[8] = u32(best)
  if has_town { progress.towns[8] = Town(year: 8) }
  before = copy progress
  progress.finish_year()
  if is_replaced {
    expect progress.towns[8] == town and progress.times[8] == 1086
  } else {
    expect progress == before
  }
}

test "each year has its own coins and targets" {
  years: List<Year> = [1, 2, 3, 4, 5, 6, 7, 8]
  expect years.map(year => Town(year: year).coins()) == [16, 28, 33, 38, 45, 55, 62, 70]
  expect years.map(year => chapter(year).three_star_minutes) == [10, 14, 13, 15, 14, 17, 19, 20]
  expect years.map(year => chapter(year).two_star_minutes) == [13, 18, 18, 21, 21, 25, 28, 32]
}
