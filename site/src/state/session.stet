// The production that's open. Every change is saved in the browser, and can be undone.
import storage
import extra/undo
import ../rules/production { Production }
import ../sample/sample { sample_film }

live saved =
  storage.slot("film", sample_film(), area: :unsent, on.outside_change: follow_other_tab())

var history = undo.History<Production>.new(max_steps: 100)

// This goes up with each change to the film, in this tab or another.
var edition = 0

pub live film = @saved.value
pub live is_unreadable = @saved.is_unreadable
pub live can_undo = @history.can_undo()
pub live can_redo = @history.can_redo()

// A value that lapses at the film's next change, such as one that points at a take by its position.
pub type Lapsing<T> { value: T, edition: Int }

pub fn until_next_change<T>(take value: T) -> Lapsing<T> { Lapsing { value, edition: @edition } }

pub fn unless_lapsed<T: Copy>(kept: Lapsing<T>?) -> T? {
  if kept is some(lapsing) and lapsing.edition == @edition { lapsing.value } else { none }
}

// A change that fails, or that changes nothing, isn't a step to undo.
pub fn change<E>(make: fn(edit Production) fails E) fails E {
  var next = copy @film
  @history.change(edit next, make)
  save(next)
}

pub fn replace_film(take other: Production) { change(film => film = copy other) }

pub fn step_back() {
  var next = copy @film
  if @history.undo(edit next) { save(next) }
}

pub fn step_forward() {
  var next = copy @film
  if @history.redo(edit next) { save(next) }
}

fn save(next: Production) {
  @saved.set(next)
  @edition += 1
}

// Undo would otherwise erase the other tab's work.
fn follow_other_tab() {
  @history.clear()
  @edition += 1
}
