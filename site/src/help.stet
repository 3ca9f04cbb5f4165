// How to play.
import icons { Icon }
import widgets/dialog { Dialog }
import widgets/shortcuts
import ./commands
import ./rules/family { pedaling_age }

var is_open = false

pub fn open() { @is_open = true }

pub view HelpButton() {
  <button class="ghost" on.click={open()}><Icon name={icons.bike}/>"How to play"</button>
  if @is_open { <Help/> }
}

view Help() {
  <Dialog class="help" aria-label="How to play" on.close={@is_open = false}>
    <header>
      <h2>"How to play"</h2>
      <button autofocus on.click={@is_open = false}>"Back to town"</button>
    </header>
    <div class="topics">
      <Topic title="You build, and they choose">
        "Put up each school and workplace, and join them with roads. The family works out the "
        "quickest order of stops. Any trip earns a star, and a quick one earns three."
      </Topic>
      <Topic title="Hills">
        "Anyone can climb one terrace at a time. A steeper road gets a round sign, which points "
        "uphill and gives the most kilograms that can go up. A ramp halves the slope, and anyone "
        "can freewheel down."
      </Topic>
      <Topic title="Corners">
        "A full bicycle can only go straight on or round a wide bend. A sharp corner gets a yellow "
        "sign, and the U-turn at a dead end needs a lighter load still."
      </Topic>
      <Topic title="Pedals">
        "Someone who can pedal stays aboard until last, and children learn at {pedaling_age}. "
        "Dropping a parent early makes the bicycle nimbler, but leaves fewer legs to push it."
      </Topic>
      <Topic title="Change your mind">
        "Buildings are free, and removing a road gives back every coin. The children get heavier "
        "each year, so last year's hill may need a ramp. A school that they've outgrown fades."
      </Topic>
      <Topic title="Go back for more stars">
        "The album keeps each year's quickest town. Go back to a year from there, improve its town, "
        "and put it in the album. A visit never changes the present. Returning to the present drops "
        "work that isn't in the album, and Undo brings it back."
      </Topic>
      <Topic title="Use a town again">
        "In the album, “Use this town” copies a picture's roads and buildings to the map, in place of "
        "all that's there. You stay in the same year, which has to have enough coins for the roads. "
        "Buildings that it doesn't need are faded, and Undo brings back what you had."
      </Topic>
      <Topic title="With a keyboard">
        "On the map, the arrow keys move from tile to tile, and Enter or Space clicks."
      </Topic>
    </div>
    <details><summary>"Shortcuts"</summary><shortcuts.Sheet commands={commands.all}/></details>
  </Dialog>
}

view Topic(title: Str, children: view()) {
  <section><h3>{title}</h3><p>children()</p></section>
}
