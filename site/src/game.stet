// The state of the game that's being played.
import json
import router
import storage
import extra/undo
import widgets/toasts
import ./cast
import ./rules/levels { Ticket }
import ./rules/notebook { Notebook }
import ./rules/progress { Progress }
import ./rules/setter
import ./rules/sums
import ./rules/verdict

const storage_key = "street-fair"
const overtaken = "Another tab had changed these notes. Have a look, and try again."

live saved =
  storage.slot(storage_key, Progress {}, shows_notice: false, on.outside_change: catch_up())

pub live progress = @saved.value

// What the browser really holds. `saved` parts from it when a save fails, or the text is garbled.
// It's left as text, so that it's only decoded then.
live stored = storage.slot(storage_key, "", from_text: read_as_is, to_text: write_as_is)

fn read_as_is(text: Str) -> Text? { text }
fn write_as_is(text: Text) -> Text { text }

pub live has_unsaved_notes = (@saved.has_failed or @saved.is_unreadable)
  and not @progress.is_kept_in(json.try_decode<Progress>(@stored.value) else Progress {})

pub var ticket = first_ticket()
pub live puzzle = setter.set_puzzle(@ticket)
pub live trades = cast.trades_at(@ticket)

pub live book = @progress.notebook(@ticket)
pub live notes = @book.notes(@puzzle.fair)
pub live verdicts = List.filled_by(@puzzle.diary.size, at => verdict.judge(@puzzle, @notes, at))
pub live sheet = sums.sheet_of(@puzzle.fair.grid, @notes, @puzzle.diary)
pub live is_solved = verdict.is_solved(@puzzle, @notes)

// A link names its puzzle. Without one, the player goes on from where they were.
fn first_ticket() -> Ticket {
  linked = Ticket.from_code(router.query("fair") else "")
  linked else Ticket.from_code(@progress.latest) else Ticket { level: :green, number: 1 }
}

pub fn open(next: Ticket) {
  if next == @ticket { return }
  @ticket = next
  @narrowed_to = none
  @history.clear()
}

task remember_ticket {
  restart on @ticket

  code = @ticket.code()
  router.replace("?fair={code}")

  // This is a visit's first save, and replaces any text that couldn't be read.
  has_lost_notes = @saved.is_unreadable and @saved.found is none
  @saved.change(it => it.latest = code)
  if has_lost_notes { start_afresh() }
}

fn start_afresh() {
  toasts.show(
    "Your saved notes couldn’t be read, so the page has started afresh.",
    kind: :warning,
    duration: 0s,
  )

  // A save first copies the old text aside. With no room for that, the text has to go, or it would
  // block every save and be reported on every visit. Without `set`, the slot would take its removal
  // for another tab's work, and refuse to save over that.
  if @saved.has_failed {
    _ = Storage.set(:local, storage_key, none)
    @saved.set(@progress)
  }
}

pub var history = undo.History<Notebook>.new()

// The notebook as this tab last left it.
var last_written: Notebook? = none

// If another tab has written in this notebook, Undo would erase its work.
fn catch_up() {
  if @last_written != some(@book) { @history.clear() }
}

// Changes the notebook, as one step that can be undone. Returns whether it did.
pub fn write(changed: Notebook) -> ignorable Bool {
  if changed == @book { return false }
  @history.record(@book)
  save(changed)
}

pub fn step_back() {
  var changed = copy @book
  if @history.undo(edit changed) { save(changed) }
}

pub fn step_forward() {
  var changed = copy @book
  if @history.redo(edit changed) { save(changed) }
}

// Empties the notebook, unless it has changed since the player saw it.
pub fn start_over(seen: Notebook) {
  if @book != seen {
    toasts.show(overtaken)
    return
  }

  write(Notebook {})
}

// Returns false if the change was refused, because another tab had got there first.
fn save(changed: Notebook) -> ignorable Bool {
  @last_written = changed
  (current, seen) = (@ticket, copy @book)
  solves = verdict.is_solved(@puzzle, changed.notes(@puzzle.fair))
  if @saved.change(it => it.write(current, seen, changed, solves)) { return true }
  @history.clear()
  toasts.show(overtaken)
  false
}

// The stall whose sums alone are on the sheet.
pub var narrowed_to: Int? = none

pub fn narrow_sheet(stall: Int?) { @narrowed_to = stall }

// This has a key of its own, so that folding the sheet never touches the notes.
live folded = storage.slot("street-fair-folded", false, shows_notice: false)
pub live is_sheet_folded = @folded.value

pub fn toggle_sheet() { @folded.set(not @is_sheet_folded) }
