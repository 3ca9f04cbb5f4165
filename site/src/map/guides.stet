// Marks on the ground that show where the tool in hand will work.
import ../editor
import ../rules/valley
import ./layout
import ./terrain { hexagon }

pub view Cursor() {
  if editor.path.first() is some(tile) {
    <path class="anchor" d={hexagon} transform={layout.center(tile).translation()}/>
  }
  if editor.cursor is some(tile) {
    <g class="cursor" transform={layout.center(tile).translation()}>
      <path d={hexagon}/>
      if valley.is_open_land(tile) { <text y="28">"▲{valley.height(tile)}"</text> }
    </g>
  }
}
