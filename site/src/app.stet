import widgets/tooltips { Tooltips }
import ./game
import ./map/map { ValleyMap }
import ./panel/controls { Controls, Load }
import ./panel/portrait { Portrait }
import ./panel/stops { Stops }
import ./panel/verdict { Verdict }
import ./playback
import ./toolbar { Toolbar }

view Page() {
  <main class="light">
    <section class="valley">
      <header>
        <h1>"Seven " <i>"on"</i> " One Bicycle"</h1>
      </header>
      <div class="stage"><ValleyMap/></div>
      <Toolbar/>
    </section>
    <aside>
      <Portrait scene={playback.scene} year={game.year} grade={playback.grade}/>
      <Load/>
      <Controls/>
      <Verdict/>
      <Stops/>
    </aside>
    <Tooltips/>
  </main>
}
