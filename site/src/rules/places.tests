fn sites(place: Place) -> List<(Int, Int)> {
  var found = List<(Int, Int)>()
  for tile in 0..hex.tile_count {
    if place.suits(tile) { found.push((hex.column(tile), hex.row(tile))) }
  }

  found
}

expect sites(:circus) == [(8, 8), (9, 8), (8, 9)]
expect sites(:observatory) == [(11, 0), (10, 1)]
expect sites(:boatyard) == [(8, 6), (9, 6), (10, 6), (10, 7), (11, 8), (12, 8), (12, 9)]
expect sites(:bakery) == [(0, 2), (1, 2), (1, 3), (2, 4), (1, 5), (0, 6), (1, 6)]
expect Place.all.all(place => sites(place).size >= 2)
