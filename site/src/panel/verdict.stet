// Says whether the morning works, and what to do next.
import ../album { Stars }
import ../editor
import ../game
import ../rules/family { last_year }
import ../rules/morning { Trouble }
import ../wording

pub view Verdict() {
  <section id="verdict" class.works={game.morning.trouble is none} aria-live="polite">
    if game.morning.trouble is some(trouble) { <Problem trouble={trouble}/> } else { <Success/> }
  </section>
}

view Problem(trouble: Trouble) {
  <h3>"They can't reach the {trouble.stop.title}"</h3>
  <p>{wording.explanation(game.town, trouble, game.morning.end().state)}</p>
  if trouble.cause == :unbuilt {
    <button class="primary" on.click={editor.pick(:building(trouble.stop))}>
      "Build the {trouble.stop.title}"
    </button>
  }
}

fn finish_year() {
  if game.is_visiting or game.year == last_year { album.open_at(game.year) }
  editor.change_game(:finish_year)
}

view Success() {
  live seconds = game.morning.end().clock
  live stars = game.chapter.stars(@seconds)

  <div class="score">
    <h3>"Everyone is there by {wording.time_of_day(@seconds)}"</h3>
    <Stars count={@stars}/>
  </div>
  <p>{wording.encouragement(game.chapter, @stars)}</p>
  if game.times.get(game.year) is some(best) and best < @seconds {
    <p id="best">"Your best is {wording.time_of_day(best)}."</p>
  }
  <button class="primary" on.click={finish_year()}>
    if game.is_visiting {
      "Put it in the album"
    } else if game.year == last_year {
      "Finish the album"
    } else {
      "On to year {game.year + 1}"
    }
  </button>
}
