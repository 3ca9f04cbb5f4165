// The band at the top of the page while the player is visiting a year from the album.
import ./editor
import ./game

pub view VisitBanner() {
  if game.is_visiting {
    <section id="visit" aria-label="Visit">
      <p role="status">"Visiting year {game.year}"</p>
      <button on.click={editor.change_game(:return_to_present)}>"Return to the present"</button>
    </section>
  }
}
