// A small map of a town, for the album. The land is plain and the buildings are large, so that one
// town can be told from another.
import ../rules/town { Town }
import ../rules/valley
import ./buildings { Building, Home }
import ./layout
import ./streets
import ./terrain

pub view Miniature(town: Town) {
  pieces = town.roads.size.with_noun("piece", "pieces")
  names = town.sites.keys().map(place => place.title).join(", ")

  <svg
    class="miniature"
    viewBox="0 0 {layout.width} {layout.height}"
    role="img"
    aria-label="A map with {pieces} of road: {names}"
  >
    <terrain.PlainLand/>
    <streets.Roads town={town}/>
    for tile in (town.sites.values() + [valley.home]).sorted() {
      <g transform="{layout.center(tile).translation()} scale(1.4)">
        if town.place_at(tile) is some(place) {
          <g data-place={place.name}><Building place={place}/></g>
        } else {
          <Home/>
        }
      </g>
    }
  </svg>
}
