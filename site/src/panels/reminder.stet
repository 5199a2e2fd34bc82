// On a narrow screen the caption and the sheet are far from the cards, so this repeats what they
// say about the shown entry.
import ../game
import ../replay
import ../sheet
import ../wording
import ./sum_text { SumText }

pub view Reminder() {
  live verdict = game.verdicts[replay.shown_entry]
  live lines = sheet.lines.filter(line => line.entry == replay.shown_entry)

  if game.is_solved or (sheet.is_folded and @verdict is not :clashes(_, _)) { return }

  <aside class="reminder" aria-label="The shown entry">
    <strong>{wording.time_of(replay.shown_entry)}</strong>
    <div>
      if @verdict is :clashes(clash, shares) {
        <p class="clashes">
          {wording.objection(clash, shares, game.puzzle.fair.grid, game.trades)}
        </p>
      } else if @lines.is_empty() {
        <p class="muted">"This entry has no sums left."</p>
      } else {
        for line in @lines key line.sum.fuses[0] { <p><SumText sum={line.sum}/></p> }
      }
    </div>
  </aside>
}
