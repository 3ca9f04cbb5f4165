expect plots.size == hex.tile_count
expect is_open_land(home) and not is_across_river(home)
expect (height(11), cover(7), cover(0), cover(52)) == (8, :water, :woods, :wheat)

test "the river can't be walked around" {
  tile: Tile = each(0..hex.tile_count)
  if not is_across_river(tile) { return }
  for next in hex.neighbors(tile) { expect is_across_river(next) or not is_open_land(next) }
}
