// The question that Start over asks first. It's modal, so the game's keys don't reach the page.
import widgets/dialog
import ./game
import ./writing

pub action ask() {
  skip if running

  if game.book.is_blank() { return }
  seen = copy game.book
  is_agreed = await dialog.confirm(
    "Start {game.ticket.level.title} No. {game.ticket.number} over?",
    detail: if game.is_solved {
      "This empties the cards and ends free play. The fair will still count as solved."
    } else {
      "This empties the cards."
    },
    accept: "Empty the cards",
    decline: "Keep my notes",
    is_destructive: true,
  )

  if is_agreed { writing.start_over(seen) }
}
