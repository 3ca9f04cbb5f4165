// Says whether the morning works, and what to do next.
import ../editor
import ../game
import ../rules/morning { Trouble }
import ../wording

pub view Verdict() {
  <section id="verdict" class.works={game.morning.trouble is none} aria-live="polite">
    if game.morning.trouble is some(trouble) { <Problem trouble={trouble}/> } else { <Success/> }
  </section>
}

view Problem(trouble: Trouble) {
  <h3>"They can't reach the {trouble.stop.title}"</h3>
  <p>{wording.explanation(trouble, game.morning.end().state.crew, game.year)}</p>
  if trouble.cause == :unbuilt {
    <button class="primary" on.click={editor.pick(:building(trouble.stop))}>
      "Build the {trouble.stop.title}"
    </button>
  }
}

view Success() {
  <h3>"Everyone is there by {wording.time_of_day(game.morning.end().clock)}"</h3>
}
