// What holds while steps_to spreads out from a stop.
part of town

// Every tile that's been counted has been spread from, unless it's queued or is the one in hand.
spec fn Town.is_spreading(
  self,
  stop: Place,
  steps: Map<Tile, Int>,
  queue: Deque<Tile>,
  in_hand: Tile?,
) -> Bool {
  steps.size <= hex.tile_count
    and (every tile in queue { steps.has(tile) })
    and every tile, count in steps {
      count < steps.size
        and @leads_nearer(stop, steps, tile)
        and (tile == in_hand or queue.has(tile) or @is_spread(steps, tile))
    }
}

proof fn there_are_only_so_many_tiles(steps: Map<Tile, Int>) {
  claim steps.size <= hex.tile_count

  pigeonhole_in_range(steps.keys(), tile => Int(tile), 0, hex.tile_count)
}
