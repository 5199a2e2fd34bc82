// The sheet, which lists the diary's live and broken sums.
import icons { Icon }
import ../game
import ../rules/sums { Line }
import ../wording
import ./sum_text { SumText }

pub view SumSheet() {
  if game.is_solved { return }

  // It takes the focus from a sum that leaves.
  <section class="sum-sheet" aria-labelledby="sums-title" tabindex="-1">
    <h2 id="sums-title">"The sums"</h2>
    <ol aria-label="Sums">
      for line in game.sheet key (line.entry, line.sum.fuses[0]) { <Row line={line}/> }
    </ol>
    <p class="muted" role="status">
      if game.sheet.is_empty() { {wording.why_no_sums(game.verdicts)} }
    </p>
  </section>
}

view Row(line: Line) {
  live is_shown = game.is_showing(line.entry)

  <li>
    <button
      class="plain sum"
      class.broken={line.sum.is_broken()}
      aria-current={@is_shown}
      aria-label={wording.sum_aloud(line, game.puzzle.fair.grid, game.trades)}
      on.click={game.show_entry(line.entry)}
    >
      <span class="when">"{wording.time_of(line.entry)} "</span>
      <span>
        <SumText sum={line.sum}/>
        if line.sum.is_broken() {
          " "
          <b class="flag"><Icon name={icons.x}/>"broken"</b>
        }
      </span>
    </button>
  </li>
}
