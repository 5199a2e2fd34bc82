// The player's notebook, which has a card under each stall.
import icons { Icon }
import ../cast { Trade, cord_name, icon_of }
import ../game
import ../hinting
import ../marking
import ../replay
import ../room
import ../rules/notebook { Mark }

live is_crowded = room.is_crowded(game.trades.size)

pub view StallCards() {
  <div class="stall-cards" class.crowded={@is_crowded}>
    for stall, trade in game.trades key stall { <StallCard stall={stall} trade={trade}/> }
  </div>
}

view StallCard(stall: Int, trade: Trade) {
  <section
    class="stall-card"
    class.running={replay.moment.running.has(stall)}
    class.hinted={hinting.stall == stall}
    aria-label={trade.title}
  >
    <h3><Icon name={icon_of(trade)} width="16" height="16"/><span>{trade.title}</span></h3>
    <div class="chips" role="group" aria-label="Cord">
      for cord in game.puzzle.fair.cords() {
        <Chip
          mark={Mark { stall, choice: :cord(cord) }}
          class="cord cord-{cord}"
          aria-label="{trade.title} is on {cord_name(cord)}"
        >
          if @is_crowded { {cord_name(cord).first_bytes(1)} } else { {cord_name(cord)} }
        </Chip>
      }
    </div>
    <div class="chips loads" role="group" aria-label="Load">
      for load in game.puzzle.fair.loads() {
        <Chip mark={Mark { stall, choice: :load(load) }} aria-label="{trade.title} draws {load} A">
          "{load}"
        </Chip>
      }
    </div>
  </section>
}

view Chip(mark: Mark, children: view(), ...button) {
  live is_crossed = game.book.crossed.has(mark)

  <button
    class="plain option"
    class.hinted={hinting.rules_out(mark)}
    class.crossed={@is_crossed}
    class.passed-over={not game.book.is_open(mark)}
    aria-pressed={game.book.is_settled(game.puzzle.fair, mark)}
    aria-description={if @is_crossed { "Crossed out" }}
    on.click={
      if event.shift or marking.tool == :cross { marking.cross(mark) } else { marking.pick(mark) }
    }
    on.contextmenu.prevent={marking.cross(mark)}
    ...
  >
    children()
  </button>
}
