// Marks on the ground that show where the tool in hand will work.
import ../editor
import ../game
import ../rules/valley
import ./buildings { Building }
import ./layout
import ./terrain { hexagon }

pub view Cursor() {
  if editor.path.first() is some(tile) {
    <path class="anchor" d={hexagon} transform={layout.center(tile).translation()}/>
  }
  if editor.cursor is some(tile) {
    <g class="cursor" transform={layout.center(tile).translation()}>
      <path d={hexagon}/>
      if valley.is_open_land(tile) { <text y="28">"▲{valley.height(tile)}"</text> }
    </g>
  }
}

pub view Sites() {
  :building(place) = editor.tool else return

  for tile in game.town.sites_for(place) {
    <g transform={layout.center(tile).translation()}>
      <path class="site" d={hexagon} transform="scale(0.84)"/>
      if editor.cursor == tile {
        <g opacity="0.65" transform="translate(0 -7)"><Building place={place}/></g>
      }
    </g>
  }
}
