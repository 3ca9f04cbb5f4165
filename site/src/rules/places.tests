fn sites(place: Place) -> List<(Int, Int)> {
  var found = List<(Int, Int)>()
  for tile in 0..hex.tile_count {
    if place.suits(tile) { found.push((hex.column(tile), hex.row(tile))) }
  }

  found
}

expect sites(:circus) == [(8, 8), (9, 8), (8, 9)]
expect sites(:observatory) == [(11, 0), (10, 1)]
expect sites(:boatyard) == [(8, 6), (9, 6), (10, 6), (10, 7), (11, 8), (12, 8), (12, 9)]
expect sites(:bakery) == [(0, 2), (1, 2), (1, 3), (2, 4), (1, 5), (0, 6), (1, 6)]
expect Place.all.all(place => sites(place).size >= 2)

// These were worked out from the survey by a flood fill and a count of steps. A change here may
// make a town that someone has saved unreadable, since it has to keep the rules to be loaded.
expect [Place.windmill, :nursery, :village_school, :high_school, :music_school].map(
  place => sites(place).size
) == [14, 37, 53, 32, 31]

expect sites(:goat_farm) == [(10, 0), (11, 0), (9, 1), (10, 1), (11, 1), (11, 2), (12, 2), (11, 3)]

expect sites(:forest_school) == [
  (1, 0), (1, 1), (4, 1), (5, 1), (9, 1), (11, 1), (1, 2), (3, 2), (12, 2), (2, 3), (9, 3), (10, 3),
  (11, 4), (12, 4), (10, 5), (11, 6), (1, 7), (2, 8),
]
