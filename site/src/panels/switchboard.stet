// What takes the notebook's place once the puzzle is solved.
import icons { Icon }
import ../cast { cord_name, icon_of }
import ../game
import ../switches

pub view Switchboard() {
  <div class="switchboard">
    for stall, trade in game.trades key stall {
      plug = game.puzzle.answer[stall]
      <label class="cord-{plug.cord}">
        <span class="title"><Icon name={icon_of(trade)} width="16" height="16"/>{trade.title}</span>
        <span class="plug">"{plug.load} A on {cord_name(plug.cord)}"</span>
        <input
          type="checkbox"
          role="switch"
          aria-label={trade.title}
          checked={switches.moment.running.has(stall)}
          on.change={switches.flip(stall)}
        />
      </label>
    }
  </div>
}
