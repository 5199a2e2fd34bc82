// The sheet, which lists the diary's live and broken sums.
import icons { Icon }
import ../game
import ../replay
import ../rules/sums { Line }
import ../sheet
import ../wording
import ./sum_text { SumText }

pub view SumSheet() {
  if game.is_solved { return }

  // It takes the focus from a sum that leaves (focus.stet).
  <section class="sum-sheet" aria-labelledby="sums-title" tabindex="-1">
    <header>
      <h2 id="sums-title">
        <button
          class="plain fold"
          aria-expanded={not sheet.is_folded}
          on.click={sheet.toggle_fold()}
        >
          <Icon name={if sheet.is_folded { icons.chevron_right } else { icons.chevron_down }}/>
          "The sums"
        </button>
      </h2>
      if not sheet.is_folded { <StallPicker/> }
    </header>
    if not sheet.is_folded { <Rows/> }
  </section>
}

view StallPicker() {
  <select
    aria-label="Show the sums of"
    value={sheet.narrowed_to.map(stall => "{stall}") else ""}
    on.change={sheet.narrow(value.to_int())}
  >
    <option value="">"All stalls"</option>
    for stall, trade in game.trades key stall { <option value="{stall}">{trade.title}</option> }
  </select>
}

view Rows() {
  live lines = if sheet.narrowed_to is some(stall) {
    sheet.lines.filter(line => line.sum.counts(stall))
  } else {
    sheet.lines
  }

  <ol aria-label="Sums">
    for line in @lines key (line.entry, line.sum.fuses[0]) { <Row line={line}/> }
  </ol>
  <p class="muted" role="status">
    if sheet.lines.is_empty() {
      {wording.why_no_sums(game.verdicts)}
    } else if @lines.is_empty() and sheet.narrowed_to is some(stall) {
      "{game.trades[stall].title} isn’t in any of the sums that are left. Choose All stalls to see them."
    }
  </p>
}

view Row(line: Line) {
  live is_shown = replay.is_showing(line.entry)

  <li>
    <button
      class="plain sum"
      class.broken={line.sum.is_broken()}
      aria-current={@is_shown}
      aria-label={wording.sum_aloud(line, game.puzzle.fair.grid, game.trades)}
      on.click={replay.show_entry(line.entry)}
    >
      <span class="when">"{wording.time_of(line.entry)} "</span>
      <span>
        <SumText sum={line.sum}/>
        if line.sum.is_broken() {
          " "
          <b class="flag"><Icon name={icons.x}/>"broken"</b>
        }
      </span>
    </button>
  </li>
}
