// The picture of the valley, in layers from back to front.
import ../game
import ./layout
import ./scenery { Scenery }
import ./streets
import ./terrain

pub view ValleyMap() {
  <svg id="map" viewBox="0 0 {layout.width} {layout.height}" role="img" aria-label="The valley">
    <terrain.Sky/>
    <terrain.Land/>
    <streets.Roads town={game.town}/>
    <Scenery town={game.town}/>
    <streets.Signs town={game.town}/>
  </svg>
}
