import ./sketch { at, lay }

test "each kind of road has its price, and digging it up refunds that" {
  var town = Town()
  lay(edit town, :street, [(5, 5), (6, 5)])
  lay(edit town, :bridge, [(6, 5), (7, 5), (8, 5)])
  lay(edit town, :street, [(3, 5), (4, 5)])
  lay(edit town, :ramp, [(4, 5), (3, 5)])
  expect town.coins() == budget(1) - 10

  town.dig_up(Link(at(7, 5), at(6, 5)))
  expect town.coins() == budget(1) - 7
}

test "the last coin can be spent, and no more" {
  var town = Town()
  lay(edit town, :bridge, [(6, 5), (7, 5), (7, 6), (7, 7), (7, 8)])
  lay(edit town, :street, [(0, 6), (1, 6), (2, 6), (3, 6), (4, 6)])
  expect town.coins() == 0
  expect lay(edit town, :street, [(4, 6), (5, 6)]) fails Refusal.too_dear
}

test "a road has to suit the land" {
  var town = Town()
  expect lay(edit town, :street, [(6, 6), (7, 6)]) fails Refusal.misfit(:needs_bridge)
  expect lay(edit town, :street, [(3, 7), (4, 7)]) fails Refusal.misfit(:woods)
  expect lay(edit town, :street, [(1, 5), (0, 5)]) fails Refusal.misfit(:wheat)
  expect lay(edit town, :street, [(1, 6), (3, 6)]) fails Refusal.misfit(:too_long)
  expect lay(edit town, :ramp, [(2, 5), (2, 4)]) fails Refusal.misfit(:not_needed)
  expect lay(edit town, :bridge, [(2, 5), (2, 4)]) fails Refusal.misfit(:not_needed)
  expect lay(edit town, :street, [(9, 1), (10, 1)]) fails Refusal.misfit(:needs_ramp)
  lay(edit town, :ramp, [(9, 1), (10, 1)])
}

test "a ramp halves a slope" {
  expect Road.street.grade(at(3, 5), at(4, 5)) == 8
  expect Road.street.grade(at(4, 5), at(3, 5)) == -8
  expect Road.ramp.grade(at(3, 5), at(4, 5)) == 4
}

test "a building needs a site that suits it, with room around it" {
  var town = Town()
  expect town.build(:windmill, at(5, 6)) fails Refusal.unsuitable(:windmill)
  expect town.build(:nursery, at(4, 6)) fails Refusal.crowded
  town.build(:nursery, at(1, 6))
  expect town.build(:bakery, at(1, 5)) fails Refusal.crowded
  expect town.sites.keys() == [:nursery]
}

test "a building can move next door" {
  var town = Town()
  town.build(:nursery, at(1, 6))
  town.build(:nursery, at(0, 6))
  expect (town.place_at(at(1, 6)), town.place_at(at(0, 6))) == (none, :nursery)
}

test "a saved town is read back only if it keeps the rules" {
  var town = Town()
  lay(edit town, :bridge, [(6, 6), (7, 6)])
  saved = json.encode(town)
  expect json.try_decode<Town>(saved) == town
  expect json.try_decode<Town>(saved.replace("bridge", "street")) is none
}

// A saved town has to keep the rules to be loaded, so a change to the land can lose someone's game.
test "the land takes as many pieces of each road as it always has" {
  var links = Set<Link>(), heights = List.filled(hex.rows, 0)
  for tile in 0..hex.tile_count {
    heights[hex.row(tile)] += valley.height(tile)
    for next in hex.neighbors(tile) { links.add(Link(tile, next)) }
  }

  expect Road.all.map(road => links.count(link => road.misfit(link) is none)) == [163, 30, 78]
  expect heights == [60, 52, 31, 20, 10, 7, 1, 2, 8, 5]
}
