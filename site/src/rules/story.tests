import ./sketch { fine_town, town_along }

expect Chapter.all.size == last_year
expect [600, 601, 780, 781].map(seconds => chapter(1).stars(seconds)) == [3, 2, 2, 1]

test "every year can be finished with three stars, on that year's coins" {
  year: Year = each(1..=last_year)
  (directions, seconds) = fine_town(year)
  var progress = Progress { town: town_along(year, directions) }
  progress.finish_year()
  expect progress.times[year] == seconds and chapter(year).stars(seconds) == 3
}

test "a year can't be finished without a trip" {
  var progress = Progress()
  progress.finish_year()
  expect progress == Progress()
}
