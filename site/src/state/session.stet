// The production that's open. Every change is saved in the browser, and can be undone.
import storage
import extra/undo
import ../rules/production { Production }
import ../sample/sample { sample_film }

live saved =
  storage.slot("film", sample_film(), area: :unsent, on.outside_change: follow_other_tab())

var history = undo.History<Production>.new(max_steps: 100)

pub live film = @saved.value
pub live can_undo = @history.can_undo()
pub live can_redo = @history.can_redo()

// A change that fails, or that changes nothing, isn't a step to undo.
pub fn change<E>(make: fn(edit Production) fails E) fails E {
  var next = copy @film
  @history.change(edit next, make)
  @saved.set(next)
}

pub fn step_back() {
  var next = copy @film
  if @history.undo(edit next) { @saved.set(next) }
}

pub fn step_forward() {
  var next = copy @film
  if @history.redo(edit next) { @saved.set(next) }
}

// Undo would otherwise erase the other tab's work.
fn follow_other_tab() { @history.clear() }
