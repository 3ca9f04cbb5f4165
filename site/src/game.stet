// The state of the game, which is kept in the browser, and its history for Undo.
import storage
import extra/undo { History }
import ./rules/morning { Morning }
import ./rules/story { Progress }
import ./rules/town { Town }

var history = History<Progress>.new()

// If another tab changes the game, undoing a step here would erase its work.
live saved = storage.slot("seven-on-one-bicycle", Progress(), on.outside_change: @history.clear())

pub live is_save_unreadable = @saved.is_unreadable
pub live town = @saved.value.town
pub live times = @saved.value.times
pub live year = @town.year
pub live chapter = story.chapter(@year)
pub live morning = Morning(@town)
pub live drop_offs = @morning.drop_offs(@town)
pub live can_undo = @history.can_undo()
pub live can_redo = @history.can_redo()

pub fn rebuild(take changed: Town) { step_to(Progress { ..@saved.value, town: changed }) }

pub fn finish_year() {
  var progress = copy @saved.value
  progress.finish_year()
  step_to(progress)
}

pub fn start_over() { step_to(Progress()) }

fn step_to(take progress: Progress) {
  if progress == @saved.value { return }
  @history.record(@saved.value)
  @saved.set(progress)
}

pub fn undo() {
  var progress = copy @saved.value
  if @history.undo(edit progress) { @saved.set(progress) }
}

pub fn redo() {
  var progress = copy @saved.value
  if @history.redo(edit progress) { @saved.set(progress) }
}
