// The state of the game, which is kept in the browser, and its history for Undo.
import storage
import extra/undo { History }
import ./rules/family { Year }
import ./rules/morning { Morning }
import ./rules/story { Progress }
import ./rules/town { Town }

var history = History<Progress>.new()

// If another tab changes the game, undoing a step here would erase its work.
live saved = storage.slot("seven-on-one-bicycle", Progress(), on.outside_change: @history.clear())

pub live is_save_unreadable = @saved.is_unreadable
pub live is_visiting = @saved.value.visit is not none
pub live times = @saved.value.times
pub live towns = @saved.value.towns

// On a visit, these are the visited year's.
pub live town = @saved.value.on_map()
pub live year = @town.year
pub live chapter = story.chapter(@year)
pub live morning = Morning(@town)
pub live drop_offs = @morning.drop_offs(@town)

pub live can_undo = @history.can_undo()
pub live can_redo = @history.can_redo()

pub fn rebuild(changed: Town) { step((edit progress) => progress.rebuild(changed)) }
pub fn finish_year() { step((edit progress) => progress.finish_year()) }
pub fn go_back(to: Year) { step((edit progress) => progress.go_back(to)) }
pub fn use_town(from: Year) { step((edit progress) => progress.use_town(from)) }
pub fn return_to_present() { step((edit progress) => progress.return_to_present()) }
pub fn start_over() { step((edit progress) => progress = Progress()) }

// What changes nothing is no step for Undo.
fn step(change: fn(edit Progress)) {
  var progress = copy @saved.value
  change(edit progress)
  if progress == @saved.value { return }
  @history.record(@saved.value)
  @saved.set(progress)
}

pub fn undo() {
  var progress = copy @saved.value
  if @history.undo(edit progress) { @saved.set(progress) }
}

pub fn redo() {
  var progress = copy @saved.value
  if @history.redo(edit progress) { @saved.set(progress) }
}
