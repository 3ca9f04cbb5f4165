// One rider seen from the side, facing right. The origin is at their saddle.
import ../map/layout { Point, full_turn, path_through }
import ../rules/family { Rider, Year }

pub const crank = Point { x: 9.0, y: 33.0 }
pub const handlebar = Point { x: 27.0, y: -13.0 }

const crank_length = 8.0

// 1 is the size of a grown-up.
fn size(rider: Rider, year: Year) -> F64 { 0.36 + 0.034 * F64(min(rider.age(year), 19)) }

// The knee bends forward, by as much as it takes for the thigh and shin to keep their length.
fn pedaling_leg(angle: F64) -> Text {
  hip = Point { x: 0.0, y: -3.0 }
  foot = crank.plus(angle.cos() * crank_length, angle.sin() * crank_length)
  reach = hip.distance(foot)
  bone = 24.0
  bend = (bone * bone - reach * reach / 4.0).sqrt() / reach
  knee = hip.toward(foot, 0.5).plus((foot.y - hip.y) * bend, (hip.x - foot.x) * bend)
  path_through([hip, knee, foot, foot.plus(5.0, 0.0)])
}

fn dangling_leg(angle: F64, scale: F64) -> Text {
  knee = Point { x: 19.0 * scale, y: 1.0 }
  foot = knee.plus(angle.sin() * 7.0 * scale, 22.0 * scale)
  path_through([Point { x: 0.0, y: -3.0 }, knee, foot, foot.plus(3.0, 0.0)])
}

// `angle` is how far the cranks have turned.
pub view Cyclist(rider: Rider, year: Year, angle: F64) {
  scale = size(rider, year)
  shoulder = Point { x: 7.0 * scale, y: -38.0 * scale }
  head_scale = 0.72 + 0.28 * scale

  for i, turn in [angle + full_turn / 2.0, angle] key i {
    <path
      class="leg"
      class.far={i == 0}
      class.pedaling={rider.can_pedal(year)}
      stroke-width={3.0 + 4.5 * scale}
      d={if rider.can_pedal(year) { pedaling_leg(turn) } else { dangling_leg(turn, scale) }}
    />
  }
  if family.destination(rider, year) == :music_school { <Tuba/> }
  <path class="shirt" stroke-width={9.0 + 10.0 * scale} d="M 0 -8 L {shoulder.xy()}"/>
  <path
    class="arm"
    stroke-width={3.0 + 2.5 * scale}
    d="M {shoulder.xy()} Q 14 -13 {handlebar.xy()}"
  />
  <circle class="skin" r="3" transform={handlebar.translation()}/>
  <g transform="{shoulder.plus(3.0, -19.0 * head_scale).translation()} scale({head_scale})">
    <Head rider={rider}/>
  </g>
}

view Head(rider: Rider) {
  match rider {
    :mama => <path class="hair" d="M -8 -4 q -14 0 -22 16 q 14 6 26 -4 Z"/>
    :bea => <circle class="hair" cx="-11" cy="4" r="7.5"/>
    :juno => <path class="hair" d="M -9 0 q -10 -6 -15 3 q 7 6 15 2 Z"/>
    else => <circle class="hair" cx="-6" cy="1" r="7.5"/>
  }
  <circle class="skin" r="12"/>
  <circle class="skin" cx="12" cy="2.5" r="2.4"/>
  if rider == :papa {
    <path class="hair" d="M -7 0 q 4 8 19 5 q 1 13 -9 12 q -11 -2 -10 -17 Z"/>
  }
  <circle class="cheek" cx="1.5" cy="4.5" r="2.6"/>
  <circle class="eye" cx="6.5" cy="0.8" r="1.4"/>
  <path class="smile" d="M 5 7 q 2.5 2 4.5 0"/>
  <path class="helmet" d="M -14 -1 a 13.5 13.5 0 0 1 26.5 -5 l 4 3 Z"/>
  <path class="vents" d="M -7 -7 l 2 -4 M -1 -8 l 1 -4 M 5 -8 v -3"/>
}

view Tuba() {
  <g class="tuba">
    <path d="M -17 -26 q 0 -16 -10 -24 l 21 -3 q -5 10 -4 26 Z"/>
    <ellipse cx="-13" cy="-20" rx="7" ry="11"/>
    <ellipse cx="-13" cy="-20" rx="2.5" ry="6"/>
  </g>
}
