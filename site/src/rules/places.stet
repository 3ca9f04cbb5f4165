// The schools and workplaces, and where in the valley each one may stand.
import ./hex { Tile }
import ./valley

pub table Place  | title: Str       | needs: Str {
  bakery         | "Bakery"         | "beside the wheat"
  windmill       | "Windmill"       | "at least 4 terraces up, in the wind"
  nursery        | "Nursery"        | "on the valley floor"
  village_school | "Village School" | "at least 4 tiles from home"
  high_school    | "High School"    | "across the river"
  forest_school  | "Forest School"  | "with woods on two sides"
  music_school   | "Music School"   | "at least 7 tiles from home, out of earshot"
  boatyard       | "Boatyard"       | "on the far shore of the lake"
  circus         | "Circus"         | "on the island"
  goat_farm      | "Goat Farm"      | "across the river, at least 4 terraces up"
  observatory    | "Observatory"    | "on the summit"
}

const first_lake_row = 6

pub fn Place.suits(self, tile: Tile) -> Bool {
  valley.is_open_land(tile) and match self {
    :bakery => valley.count_around(tile, :wheat) >= 1
    :windmill => valley.height(tile) >= 4
    :nursery => valley.height(tile) == 0
    :village_school => hex.distance(tile, valley.home) >= 4
    :high_school => valley.is_across_river(tile)
    :forest_school => valley.count_around(tile, :woods) >= 2
    :music_school => hex.distance(tile, valley.home) >= 7
    :boatyard => valley.is_across_river(tile) and is_lakeside(tile)
    :circus => valley.cover(tile) == :sand
    :goat_farm => valley.is_across_river(tile) and valley.height(tile) >= 4
    :observatory => valley.height(tile) == 8
  }
}

fn is_lakeside(tile: Tile) -> Bool {
  hex.row(tile) >= first_lake_row and valley.count_around(tile, :water) >= 1
}
