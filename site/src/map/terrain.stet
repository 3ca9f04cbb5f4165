// The sky, the land and what grows on it.
import ../rules/hex { Tile }
import ../rules/valley
import ./layout { Point, half_height, half_width }

const bedrock = 16.0
const shoulder = half_height / 2.0

// The corner of a tile that comes first, going clockwise, on each side.
const corners = [
  Point { x: half_width, y: -shoulder }, Point { x: half_width, y: shoulder },
  Point { x: 0.0, y: half_height }, Point { x: -half_width, y: shoulder },
  Point { x: -half_width, y: -shoulder }, Point { x: 0.0, y: -half_height },
]

pub const hexagon = layout.path_through(corners) + " Z"

pub view Sky() {
  <circle class="glow" cx="590" cy="74" r="62"/>
  <circle class="sun" cx="590" cy="74" r="40"/>
  <path class="far-hills" d="M 60 170 Q 200 0 380 62 T 590 104 Q 690 20 800 52 T 1030 170 Z"/>
  <path class="cloud" d="M 400 44 a 14 14 0 0 1 20 -16 a 20 20 0 0 1 38 2 a 10 10 0 0 1 12 14 Z"/>
  <path class="cloud" d="M 680 34 a 11 11 0 0 1 16 -13 a 15 15 0 0 1 29 2 a 8 8 0 0 1 9 11 Z"/>
}

// The tiles are drawn from north to south, so each row hides the foot of the one behind.
pub view Land() {
  for tile in 0..hex.tile_count { <Plot tile={tile}/> }
}

// The land in flat colors, which is quick to draw many times. Each tile's top reaches down as far
// as its walls would.
pub view PlainLand() {
  for tile in 0..hex.tile_count {
    center = layout.center(tile)
    depth = F64(valley.height(tile)) * layout.terrace_height
    outline = corners.map(
      corner => center.plus(corner.x, corner.y + if corner.y > 0.0 { depth } else { 0.0 })
    )
    <g class="{valley.cover(tile).name} level-{valley.height(tile)}">
      <path class="top" d={layout.path_through(outline)}/>
    </g>
  }
}

// One of the two walls that face the viewer. `side` is -1 for the left and 1 for the right.
fn wall(tile: Tile, side: F64) -> Text {
  depth = bedrock + F64(valley.height(tile)) * layout.terrace_height
  "M 0 {half_height} L {side * half_width} {shoulder} v {depth} L 0 {half_height + depth} Z"
}

// A line across the walls for each terrace, so that a player can count them.
fn strata(tile: Tile) -> Text {
  var path = ""
  for terrace in 1..=valley.height(tile) {
    top = shoulder + F64(terrace) * layout.terrace_height
    path += "M {-half_width} {top} l {half_width} {shoulder} l {half_width} {-shoulder} "
  }

  path
}

// The edges where the ground drops away. Those on the north have no wall in view to show it.
fn rim(tile: Tile) -> Text {
  var path = ""
  for side, heading in hex.Heading.all {
    if hex.neighbor(tile, heading) is some(next) and valley.height(next) < valley.height(tile) {
      path += layout.path_through([corners[side], corners[(side + 1) % 6]])
    }
  }

  path
}

view Plot(tile: Tile) {
  cover = valley.cover(tile)

  <g class="{cover.name} level-{valley.height(tile)}" transform={layout.center(tile).translation()}>
    <path class="wall" d={wall(tile, -1.0)}/>
    <path class="wall shaded" d={wall(tile, 1.0)}/>
    <path class="strata" d={strata(tile)}/>
    <path class="top" d={hexagon}/>
    <path class="rim" d={rim(tile)}/>
    <g transform="translate({tile * 7 % 11 - 5} {tile * 5 % 9 - 4})">
      match cover {
        :water => <path class="ripple" d="M -22 -8 q 5 -5 10 0 t 10 0 M 0 12 q 5 -5 10 0 t 10 0"/>
        :grass => <path
          class="tuft"
          d="M -20 12 l -2 -5 m 5 5 l 1 -6 M 19 -9 l -2 -5 m 5 5 l 2 -5"
        />
        :sand => <path class="pebbles" d="M -18 8 h 1 M -11 15 h 1 M 17 -6 h 1 M 20 10 h 1"/>
        :wheat => <Wheat/>
        :woods => {}
      }
    </g>
  </g>
}

view Wheat() {
  for i in 0..12 {
    <path
      class="ear"
      d="M {i % 4 * 14 - 24 + i / 4 % 2 * 6} {i / 4 * 14 - 7} v -12 m -3 1 l 3 4 l 3 -4 m -6 4 l 3 4 l 3 -4"
    />
  }
}

// Pines grow on the heights, and round trees lower down.
pub view Woods(tile: Tile) {
  for i, (x, y) in [(2, -12), (-19, 2), (20, 5), (-1, 21)] key i {
    <g class="shade-{(tile + i) % 3}" transform="translate({x + tile * (i + 3) % 7 - 3} {y})">
      <ellipse class="shadow" rx="11" ry="4"/>
      <path class="trunk" d="M 0 0 v -10"/>
      if valley.height(tile) >= 3 {
        <path class="leaves" d="M 0 -36 l 9 15 h -4 l 8 14 h -26 l 8 -14 h -4 Z"/>
      } else {
        <circle class="leaves" cy="-19" r="12.5"/>
        <circle class="sheen" cx="-4" cy="-23" r="5"/>
      }
    </g>
  }
}
