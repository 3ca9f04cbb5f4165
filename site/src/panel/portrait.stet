// The long bicycle seen from the side, with whoever is still aboard.
import ../map/layout { Point }
import ../rules/family { Rider, Year }
import ../rules/scene { Scene }
import ./cyclist { Cyclist, crank, handlebar }

const width = 440
const seat_gap = 50.0

// How far the cranks turn, in radians, along one piece of road.
const gearing = 7.0

// The origin is on the ground, under the middle of the bicycle.
fn saddle(rider: Rider) -> Point { Point { x: 138.0 - seat_gap * F64(Int(rider)), y: -55.0 } }

pub view Portrait(scene: Scene, year: Year, grade: Int = 0) {
  angle = scene.distance * gearing

  <svg
    class="portrait"
    viewBox="0 0 {width} 180"
    role="img"
    aria-label="The family on their bicycle"
  >
    <Hills distance={scene.distance}/>
    <g transform="translate(220 148)">
      <g class="slope" style.rotate="{F64(-grade) * 0.45}deg">
        <path class="verge" d="M -260 0 h 520 v 70 h -520 Z"/>
        <path class="road" d="M -260 -2 h 520 v 9 h -520 Z"/>
        <Bicycle angle={angle}/>
        for rider in Rider.all {
          hop = scene.hop(rider)
          if hop >= 1.0 { continue }
          <g class="rider-{rider.name}" opacity={1.0 - hop * hop}>
            <g
              transform={saddle(rider).plus(-24.0 * hop, 110.0 * hop * (hop - 0.85)).translation()}
            >
              <Cyclist rider={rider} year={year} angle={angle + 0.6}/>
            </g>
            <text x={saddle(rider).x + 8.0} y="23">
              {rider.title}
              if rider is not (:mama | :papa) { <tspan>" {rider.age(year)}"</tspan> }
            </text>
          </g>
        }
      </g>
    </g>
  </svg>
}

// The outline repeats after one width, so it can slide by for ever.
view Hills(distance: F64) {
  laps = distance / 9.0

  <g transform="translate({(laps.floor() - laps) * F64(width)} 0)">
    for x in [0, width] {
      <path class="hills" d="M {x} 110 q 60 -60 130 -20 t 150 -8 t 161 28 v 70 h -441 Z"/>
    }
  </g>
}

view Bicycle(angle: F64) {
  (front, back) = (saddle(:mama), saddle(:papa))
  (front_hub, back_hub) = (front.plus(48.0, 30.0), back.plus(-24.0, 30.0))

  for i, hub in [front_hub, back_hub] key i {
    <g transform="{hub.translation()} rotate({angle.to_degrees()})">
      <path class="spokes" d="M -23 0 h 46 M 0 -23 v 46 M -16 -16 l 32 32 M -16 16 l 32 -32"/>
      <circle class="tire" r="23"/>
    </g>
  }
  <path class="frame" d="M {back_hub.xy()} l 26 -21 H {front.x + 38.0} L {front_hub.xy()}"/>
  <path class="frame" d="M {back_hub.xy()} l 33 3 H {front.x + crank.x} l 29 -24"/>
  for rider in Rider.all {
    <g transform={saddle(rider).translation()}>
      <path class="frame" d="M 0 0 L {crank.xy()}"/>
      if rider != :mama {
        <path class="frame" d="M {crank.xy()} L {seat_gap + 2.0} 9"/>
      }
      <path class="fitting" d="M -7 1 h 14 M 38 9 L 33 -13 L {handlebar.xy()}"/>
      <circle class="chainring" r="5.5" transform={crank.translation()}/>
    </g>
  }
  <g transform={front.translation()}>
    <path class="basket" d="M 37 -16 h 26 l -3 17 h -19 Z m 2 6 h 23 m -22 6 h 21"/>
  </g>
  <g transform={back_hub.translation()}>
    <path class="spokes" d="M 0 0 l -6 -92"/>
    <path class="pennant" d="M -6 -92 l -22 9 l 23 7 Z"/>
  </g>
}
