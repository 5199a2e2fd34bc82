// The fair that's open, and how the player's notes on it stand. What else belongs to one fair, such
// as Undo's history or a hint, is kept in a file of its own, which resets it when `ticket` changes.
import router
import ./cast
import ./rules/levels { Ticket }
import ./rules/setter
import ./rules/verdict
import ./saving
import ./writing

pub live saved = saving.saved_progress(on.outside_change: writing.catch_up())

pub var ticket = first_ticket()
pub live puzzle = setter.set_puzzle(@ticket)
pub live trades = cast.trades_at(@ticket)

pub live book = @saved.progress.notebook(@ticket)
pub live notes = @book.notes(@puzzle.fair)
pub live verdicts = List.filled_by(@puzzle.diary.size, at => verdict.judge(@puzzle, @notes, at))
pub live is_solved = verdict.is_solved(@puzzle, @notes)

// A link names its puzzle. Without one, the player goes on from where they were.
fn first_ticket() -> Ticket {
  linked = Ticket.from_code(router.query("fair") else "")
  linked else Ticket.from_code(@saved.progress.latest) else Ticket { level: :green, number: 1 }
}

// Whether the player has opened another fair since the page was loaded.
pub var has_changed_fair = false

pub fn open(next: Ticket) {
  if next == @ticket { return }
  @ticket = next
  @has_changed_fair = true
}

task follow_ticket {
  restart on @ticket

  router.replace("?fair={@ticket.code()}")
  @saved.begin_fair(@ticket)
}
