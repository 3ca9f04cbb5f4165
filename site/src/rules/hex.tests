expect neighbors(0) == [1, 13]
expect neighbors(14) == [15, 28, 27, 13, 1, 2]

expect Heading.all.map(after => corner(:north_east, after))
  == [:bend, :sharp, :u_turn, :sharp, :bend, :straight]

test "a step can be retraced, and only by a U-turn" {
  tile: Tile = each(0..tile_count)
  for out in Heading.all {
    next = neighbor(tile, out) else continue
    for back in Heading.all {
      expect (neighbor(next, back) == tile) == (corner(out, back) == :u_turn)
    }
  }
}

test "a line takes the fewest steps, from neighbor to neighbor" (from: Tile, to: Tile) {
  tiles = [from] + line(from, to)
  expect tiles.size == distance(from, to) + 1 and tiles.last() == to
  for i in 1..tiles.size { expect neighbors(tiles[i - 1]).has(tiles[i]) }
}
