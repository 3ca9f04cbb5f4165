import widgets/dialog { ConfirmDialog }
import widgets/shortcuts
import widgets/tooltips { Tooltips }
import ./album { AlbumButton }
import ./commands
import ./game
import ./help { HelpButton }
import ./map/map { ValleyMap }
import ./panel/controls { Controls, Load }
import ./panel/portrait { Portrait }
import ./panel/stops { Stops }
import ./panel/verdict { Verdict }
import ./playback
import ./rules/family { last_year }
import ./rules/story
import ./toolbar { Toolbar }
import ./visit { VisitBanner }

// Nothing on the page starts a new town without asking.
claim before game.start_over() { dialog.confirm returned true }

view Page() {
  var listener = shortcuts.Listener()

  <main
    class="light"
    class.visiting={game.is_visiting}
    on.keydown={if @listener.press(event, commands.all) is some(id) { commands.run(id) }}
  >
    <VisitBanner/>
    <section class="valley">
      <header>
        <hgroup>
          <h1>"Seven " <i>"on"</i> " One Bicycle"</h1>
          <p>"Build a town that's gentle enough for whoever is still aboard."</p>
        </hgroup>
        <HelpButton/>
        <AlbumButton/>
        if game.is_save_unreadable {
          <p class="alert warning" role="alert">
            "Your saved town couldn't be opened, so this is a new one."
          </p>
        }
      </header>
      <div class="stage"><ValleyMap/></div>
      <Toolbar/>
    </section>
    <aside>
      <hgroup id="chapter">
        <h2><small>"Year {game.year} of {last_year}"</small>" {game.chapter.title}"</h2>
        <p>{story.news(game.year)}</p>
      </hgroup>
      <Portrait scene={playback.scene} year={game.year} grade={playback.grade}/>
      <Load/>
      <Controls/>
      <Verdict/>
      <Stops/>
    </aside>
    <ConfirmDialog/>
    <Tooltips/>
  </main>
}
