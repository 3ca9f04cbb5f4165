// A ride at one instant, for the pictures to draw.
import ./family { Rider }
import ./hex { Tile }
import ./morning { Morning }
import ./ride { State }

// They're `share` of the way from one state to the next. `distance` counts pieces of road from
// home.
pub data Scene { from: State, to: State, share: F64 = 0.0, distance: F64 }

pub fn Scene.new(morning: Morning, clock: F64) -> Scene {
  var distance = 0.0
  for i in 1..morning.ride.size {
    (before, after) = (morning.ride[i - 1], morning.ride[i])
    share = ((clock - F64(before.clock)) / F64(after.clock - before.clock)).clamp(0.0, 1.0)
    if before.state.tile != after.state.tile { distance += share }
    if share < 1.0 {
      return Scene { from: before.state, to: after.state, share, distance }
    }
  }

  Scene { from: morning.end().state, to: morning.end().state, distance }
}

// How far a rider has got with hopping off, from 0 in their seat to 1 at their stop.
pub fn Scene.hop(self, rider: Rider) -> F64 {
  if @to.crew.has(rider) { 0.0 } else if @from.crew.has(rider) { @share } else { 1.0 }
}

// The tiles that a ride passes through, beginning at home.
pub fn tiles_of(morning: Morning) -> List<Tile> {
  var tiles = List<Tile>()
  for point in morning.ride {
    if tiles.last() != point.state.tile { tiles.push(point.state.tile) }
  }

  tiles
}
