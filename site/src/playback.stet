// Plays the morning's ride.
import ./game
import ./rules/scene { Scene }

// Seconds on the family's clock for each real one. Stops are slower, so that they can be seen.
const riding_speed = 60.0
const stopping_speed = 22.0

var clock = 0.0
pub var is_playing = false

pub live length = game.morning.end().clock
pub live seconds = @clock.to_int_clamped(0, @length)
pub live scene = Scene(game.morning, @clock)
pub live grade = game.town.grade(@scene.from.tile, @scene.to.tile) else 0

pub fn toggle() {
  if @seconds == @length { @clock = 0.0 }
  @is_playing = not @is_playing
}

pub fn seek(to: Int) {
  @is_playing = false
  @clock = F64(to)
}

// When the plan changes they start again from home, and set off at once if it's a whole trip.
task follow_plan {
  restart on game.morning

  @clock = 0.0
  @is_playing =
    game.morning.trouble is none and not Window.matches_media("(prefers-reduced-motion)")
}

task play {
  run while @is_playing
  restart on game.morning

  var last_frame = await Window.next_frame()
  while @seconds < @length {
    now = await Window.next_frame()
    speed = if @scene.from.tile == @scene.to.tile { stopping_speed } else { riding_speed }

    // A hidden tab gets no frames, so a long gap counts as a short one.
    @clock += speed * min(now - last_frame, 250.0) / 1000.0
    last_frame = now
  }

  // After a whole trip they're back at home for tomorrow. Otherwise they stay where they're stuck.
  if game.morning.trouble is none {
    await sleep(1.5s)
    @clock = 0.0
  }

  @is_playing = false
}
