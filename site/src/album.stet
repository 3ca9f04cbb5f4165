// The family album, which has a picture, a town and a time for each year that's been finished.
import icons { Icon }
import widgets/dialog { Dialog }
import ./editor { Change }
import ./game
import ./map/miniature { Miniature }
import ./panel/portrait { Portrait }
import ./rules/family { Year, last_year }
import ./rules/ride
import ./rules/scene { Scene }
import ./rules/story
import ./rules/town { Town, budget }
import ./wording

var is_open = false

live is_complete = game.times.has(last_year)
live star_count = game.times.map((year, seconds) => story.chapter(year).stars(seconds)).sum()

pub fn open_at(year: Year) {
  @is_open = true
  Window.scroll_into_view("photo-{year}")
}

fn close_with(change: Change) {
  @is_open = false
  editor.change_game(change)
}

pub view Stars(count: Int) {
  <span class="stars" role="img" aria-label={count.with_noun("star", "stars")}>
    {"★".repeat(count) + "☆".repeat(3 - count)}
  </span>
}

pub view AlbumButton() {
  <button class="ghost" aria-label="Album" on.click={@is_open = true}>
    <Icon name={icons.book_heart}/>"Album"<span id="star-count">"★ {@star_count}"</span>
  </button>
  if @is_open { <Album/> }
}

view Album() {
  action start_over() {
    skip if running

    detail = "This town and its album will be cleared away."
    if not await dialog.confirm("Start again from year 1?", detail: detail, accept: "Start again") {
      return
    }

    close_with(:start_over)
  }

  <Dialog class="album" aria-label="The family album" on.close={@is_open = false}>
    <button class="back" autofocus on.click={@is_open = false}>"Back to town"</button>
    <div class="heading">
      <h2>
        if @is_complete { "Eight years on one bicycle" } else { "The family album" }
      </h2>
      <p>
        if @is_complete { "Theo is asking for a bicycle of his own. " }
        "You've earned {@star_count} of {3 * last_year} stars."
      </p>
    </div>
    <div class="photos">
      for year in 1..=last_year { <Photo year={year}/> }
    </div>
    <footer><button class="ghost" on.click={start_over()}>"Start a new town"</button></footer>
  </Dialog>
}

view Photo(year: Year) {
  chapter = story.chapter(year)

  <figure id="photo-{year}">
    if game.times.get(year) is some(seconds) {
      stars = chapter.stars(seconds)
      if game.towns.get(year) is some(town) { <Miniature town={town}/> }
      <Portrait
        scene={Scene { from: ride.start, to: ride.start, distance: F64(year) }}
        year={year}
      />
      <figcaption>
        <strong id="title-{year}">"{year}. {chapter.title}"</strong>
        <span class="result">
          "{wording.time_of_day(seconds)} "<Stars count={stars}/>
        </span>
        if wording.next_target(chapter, stars) is some(target) {
          <span class="target muted">{target}</span>
        }
      </figcaption>
      <button on.click={close_with(:go_back(year))}>"Go back to year {year}"</button>
      if game.towns.get(year) is some(town) { <UseButton town={town}/> }
    } else {
      <div class="blank">"Year {year}"</div>
      <figcaption class="muted">"Still to come"</figcaption>
    }
  </figure>
}

view UseButton(town: Town) {
  live is_too_dear = town.in_year(game.year) is none

  <button
    aria-describedby="title-{town.year}"
    disabled={@is_too_dear}
    on.click={close_with(:use_town(town.year))}
  >
    "Use this town"
  </button>
  if @is_too_dear {
    <p class="too-dear muted">
      "Its roads cost {town.cost()} coins, and year {game.year} has only {budget(game.year)}."
    </p>
  }
}
