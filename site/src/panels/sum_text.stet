// One sum, as in "Red: Burger (1–4 A) + Ramen (1–4 A) ≥ 5".
import ../game
import ../rules/sums { Sum }
import ../wording

pub view SumText(sum: Sum) {
  live fuses = wording.fuses_of(sum, game.puzzle.fair.grid)

  <span class="formula">
    <b class={if sum.fuses is [fuse] { "fuse cord-{fuse}" } else { "fuse" }}>
      "{@fuses}:"
    </b>
    if sum.terms.is_empty() { " no stall, so 0" }
    for at, term in sum.terms key term.stall {
      " "
      <span class="term">
        if at > 0 { "+ " }
        "{game.trades[term.stall].title} "
        <small>"({wording.amps(term.least, term.most)})"</small>
      </span>
    }
    <b class="limit">
      match sum.limit {
        :at_most(most) => " ≤ {most}"
        :at_least(least) => " ≥ {least}"
      }
    </b>
  </span>
}
