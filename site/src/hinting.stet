// The hint that's showing. It begins as a nudge, and is only spelled out if the player asks again.
import ./game
import ./rules/hints { Hint, find_hint }
import ./rules/notebook { Mark }

pub var hint: Hint? = none
pub var is_explained = false

pub fn ask() {
  @is_explained = @hint is not none
  @hint = find_hint(game.puzzle, game.notes)
  if @hint is some(:step(step)) { game.show_entry(step.entry) }
}

pub fn dismiss() { @hint = none }

// A hint is about the notes as they were, so it goes when they change.
task drop_stale_hint {
  restart on game.ticket, game.book

  dismiss()
}

pub fn follow() {
  var changed = copy game.book
  match @hint else return {
    :mistake(truth) => changed.reopen(truth)
    :step(step) => changed.cross_all(step.stall, step.ruled_out)
  }

  game.write(changed)
}

pub live stall: Int? = match @hint {
  some(:mistake(truth)) => truth.stall
  some(:step(step)) => step.stall
  none => none
}

pub fn rules_out(mark: Mark) -> Bool {
  @is_explained
    and @hint is some(:step(step))
    and step.stall == mark.stall
    and step.ruled_out.has(mark.choice)
}
