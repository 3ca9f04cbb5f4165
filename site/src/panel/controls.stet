// The buttons that play the ride, and what the bicycle can do at this point in it.
import icons { Icon }
import ../game
import ../playback
import ../rules/bicycle { can_climb, can_turn, climb_limit, corner_limit }
import ../rules/hex { Corner }
import ../wording

pub view Controls() {
  live time = wording.time_of_day(playback.seconds)

  <div class="controls">
    <button disabled={playback.length == 0} on.click={playback.toggle()}>
      if playback.is_playing {
        <Icon name={icons.pause}/>"Pause"
      } else {
        <Icon name={icons.play}/>"Ride"
      }
    </button>
    <input
      type="range"
      aria-label="Time"
      aria-valuetext={@time}
      min="0"
      max={playback.length}
      value={playback.seconds}
      on.input={playback.seek(value)}
    />
    <span id="clock">{@time}</span>
  </div>
}

pub view Load() {
  live aboard = playback.scene.from.crew

  <div class="load">
    <p id="load"><strong>"{@aboard.kg(game.year)} kg"</strong>" {@aboard.count()} aboard"</p>
    <ul aria-label="Weight limits">
      <Climb grade={6}/>
      <Turn corner={:sharp} label="Sharp turn"/>
      <Climb grade={8}/>
      <Turn corner={:u_turn} label="U-turn"/>
      <Climb grade={12}/>
    </ul>
  </div>
}

view Climb(grade: bicycle.Grade) {
  live is_open = can_climb(playback.scene.from.crew, game.year, grade)

  <Limit shape="round" label="{grade}% hill" kg={climb_limit(grade)} is_open={@is_open}/>
}

view Turn(corner: Corner, label: Str) {
  live is_open = can_turn(playback.scene.from.crew, game.year, corner)

  <Limit shape="diamond" label={label} kg={corner_limit(corner)} is_open={@is_open}/>
}

view Limit(shape: Literal, label: Str, kg: Int?, is_open: Bool) {
  most = kg else return
  verdict = if is_open { "light enough" } else { "too heavy" }

  <li class={shape} class.open={is_open} data-tip="Up to {most} kg. They're {verdict} now.">
    <b>"{most}"</b>
    <span class="label">{label}</span>
    <span class="sr-only">{verdict}</span>
  </li>
}
