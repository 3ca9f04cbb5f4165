// The picture of the valley, in layers from back to front.
import ../rules/hex
import ../rules/valley
import ./layout
import ./terrain

pub view ValleyMap() {
  <svg id="map" viewBox="0 0 {layout.width} {layout.height}" role="img" aria-label="The valley">
    <terrain.Sky/>
    <terrain.Land/>
    for tile in 0..hex.tile_count {
      if valley.cover(tile) == :woods {
        <g transform={layout.center(tile).translation()}><terrain.Woods tile={tile}/></g>
      }
    }
  </svg>
}
