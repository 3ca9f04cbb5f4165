expect center(valley.home) == Point { x: 286.0, y: 478.0 }
expect center(23) == Point { x: 871.0, y: 121.0 }
expect tile_at(Point { x: 590.0, y: 10.0 }) is none

test "each tile can be pointed at, and is inside the picture" {
  tile: Tile = each(0..hex.tile_count)
  point = center(tile)
  expect tile_at(point.plus(10.0, -10.0)) == tile
  expect half_width < point.x < width - half_width and half_height < point.y < height - half_height
}
