// All that stands up from the ground. It's drawn from north to south, so near things hide far ones.
import ../rules/family
import ../rules/hex { Tile }
import ../rules/town { Town }
import ../rules/valley
import ./buildings
import ./layout
import ./terrain

// Neighbors move in along the streets, and more come each year. They're only scenery, and make way
// for anything that the player builds.
fn has_cottage(town: Town, paved: Set<Tile>, tile: Tile) -> Bool {
  valley.cover(tile) == :grass
    and tile * 37 % 11 < town.year + 2
    and hex.distance(tile, valley.home) > 1
    and not paved.has(tile)
    and hex.neighbors(tile).any(next => paved.has(next))
}

pub view Scenery(town: Town, on.press_building: Tile) {
  live paved = Set.of(town.roads.keys().flat_map(link => [link.first, link.second]))

  for tile in 0..hex.tile_count {
    center = layout.center(tile)
    doorstep = center.plus(0.0, -7.0).translation()
    if valley.cover(tile) == :woods {
      <g transform={center.translation()}><terrain.Woods tile={tile}/></g>
    } else if tile == valley.home {
      <g transform={doorstep}><buildings.Home/></g>
    } else if town.place_at(tile) is some(place) {
      is_outgrown = not family.stops(town.year).has(place)
      <g
        data-place={place.name}
        transform={doorstep}
        opacity={if is_outgrown { 0.55 } else { 1.0 }}
        on.pointerdown={on.press_building(tile)}
      >
        <buildings.Building place={place}/>
      </g>
    } else if has_cottage(town, @paved, tile) {
      <g transform={center.plus(F64(tile % 5 * 5 - 10), 8.0).translation()}>
        <buildings.Cottage variety={tile % 3}/>
      </g>
    }
  }
}
