// Every change to the open fair's notebook is made here, as a step that can be undone.
import extra/undo
import widgets/toasts
import ./game
import ./rules/notebook { Notebook }
import ./rules/verdict

const overtaken = "Another tab had changed these notes. Have a look, and try again."

pub var history = undo.History<Notebook>.new()

// The notebook as this tab last left it.
var last_written: Notebook? = none

task drop_stale_history {
  restart on game.ticket

  @history.clear()
}

// This runs when another tab's save is taken in. If that tab has written in this notebook, Undo
// would erase its work.
pub fn catch_up() {
  if @last_written != some(game.book) { @history.clear() }
}

// Returns whether the notebook was changed.
pub fn write(changed: Notebook) -> ignorable Bool {
  if changed == game.book { return false }
  @history.record(game.book)
  save(changed)
}

pub fn step_back() {
  var changed = copy game.book
  if @history.undo(edit changed) { save(changed) }
}

pub fn step_forward() {
  var changed = copy game.book
  if @history.redo(edit changed) { save(changed) }
}

// Empties the notebook, unless it has changed since the player saw it.
pub fn start_over(seen: Notebook) {
  if game.book == seen { write(Notebook {}) } else { toasts.show(overtaken) }
}

// Returns false if the change was refused, because another tab had got there first.
fn save(changed: Notebook) -> ignorable Bool {
  @last_written = changed
  seen = copy game.book
  solves = verdict.is_solved(game.puzzle, changed.notes(game.puzzle.fair))
  if game.saved.write(game.ticket, seen, changed, solves) { return true }
  @history.clear()
  toasts.show(overtaken)
  false
}
