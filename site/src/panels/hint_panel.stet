// The hint that the player asked for.
import browser
import icons { Icon }
import ../focus
import ../game
import ../hinting
import ../rules/hints { Hint }
import ../wording

pub view HintPanel(hint: Hint) {
  <section id={focus.hint_id} class="notice hint">
    <h2><Icon name={icons.lightbulb}/>"Hint"</h2>
    <p role="status">
      if hinting.is_explained {
        {wording.explanation(hint, game.puzzle.fair.grid, game.trades)}
      } else {
        {wording.nudge(hint, game.trades)}
      }
    </p>
    <div class="row">
      <button
        class="primary"
        on.mount={focus.give_to(element)}
        on.click={if hinting.is_explained { hinting.follow() } else { hinting.ask() }}
      >
        if not hinting.is_explained {
          "Tell me more"
        } else if hint is :step(_) {
          "Write that down"
        } else {
          "Erase it"
        }
      </button>
      <button class="ghost" on.click={hinting.dismiss()}>"Dismiss"</button>
    </div>
  </section>
}
