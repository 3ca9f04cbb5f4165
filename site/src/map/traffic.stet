// The family's route, and the bicycle as it follows that across the map.
import ../game
import ../playback
import ../rules/family { Rider }
import ../rules/hex { Tile }
import ../rules/roads { Link, Road }
import ../rules/scene
import ./layout { Point }
import ./streets

// The gap between two seats, in pieces of road.
const seat_gap = 0.16

live tiles = scene.tiles_of(game.morning)

fn road_between(from: Tile, to: Tile) -> Road { game.town.roads[Link(from, to)] }

pub view Route() {
  for i in 1..@tiles.size {
    (from, to) = (@tiles[i - 1], @tiles[i])
    <path class="route" d={streets.course(road_between(from, to), from, to)}/>
  }
}

// The bicycle bends along the road behind its front seat. Before they set off, it's parked across
// the front of the house.
fn behind_front(seats: F64) -> Point {
  distance = playback.scene.distance - seats * seat_gap
  if distance <= 0.0 {
    return layout.center(@tiles[0]).plus(distance * 76.0, -distance * 14.0)
  }

  piece = distance.to_int_clamped(0, @tiles.size - 2)
  (from, to) = (@tiles[piece], @tiles[piece + 1])
  streets.point_along(road_between(from, to), from, to, distance - F64(piece))
}

// A rider leaps from their seat to a spot beside their building, and stays there.
fn whereabouts(rider: Rider) -> Point {
  seat = behind_front(F64(Int(rider)) + 0.6).plus(0.0, -8.0)
  place = family.destination(rider, game.year)
  site = game.town.sites.get(place) else return seat
  rank = family.bound_for(place, game.year).count(other => Int(other) < Int(rider))
  hop = playback.scene.hop(rider)
  seat.toward(layout.center(site).plus(34.0 + 12.0 * F64(rank), -7.0), hop)
    .plus(0.0, -130.0 * hop * (1.0 - hop))
}

pub view Family() {
  live frame = List.filled_by(9, i => behind_front(F64(i) * 0.9).plus(0.0, -7.0))
  live far_to_near = Rider.all.sorted_by(rider => whereabouts(rider).y.to_int_clamped(0, 1000))

  for i, hub in [@frame[0], @frame[8]] key i {
    <circle class="wheel" r="7.5" transform={hub.translation()}/>
  }
  <path class="frame" d={layout.path_through(@frame)}/>
  for rider in @far_to_near {
    <g class="figure rider-{rider.name}" transform={whereabouts(rider).translation()}>
      <g transform="scale({0.66 + 0.026 * F64(min(rider.age(game.year), 18))})">
        <path class="body" d="M -5 0 v -7 a 5 5 0 0 1 10 0 v 7 Z"/>
        <circle class="face" cy="-16" r="5.5"/>
        <path class="body" d="M -6 -17 a 6 6 0 0 1 12 0 Z"/>
      </g>
    </g>
  }
}
