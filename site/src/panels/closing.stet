// What's offered once a puzzle is solved.
import icons { Icon }
import ../game
import ../rules/levels { Level }

pub view Closing() {
  live level = game.ticket.level

  <section class="notice">
    <h2><Icon name={icons.party_popper}/>"Case closed"</h2>
    <p>
      "That’s the only wiring that explains all {game.puzzle.diary.size} entries. "
      "The fair is yours to overload."
    </p>
    <div class="row">
      <button
        class="primary"
        on.click={game.open(game.saved.progress.next_unsolved(@level, game.ticket.number))}
      >
        "Next fair"
      </button>
      if Level.all.get(Int(@level) + 1) is some(harder) {
        <button on.click={game.open(game.saved.progress.next_unsolved(harder, 0))}>
          "Try {harder.title}"
        </button>
      }
    </div>
  </section>
}
