// The hint that's showing. It begins as a nudge, and is only spelled out if the player asks again.
import ./game
import ./replay
import ./rules/hints { Hint, find_hint, with_hint }
import ./rules/notebook { Mark }
import ./writing

pub var hint: Hint? = none
pub var is_explained = false

pub fn ask() {
  @is_explained = @hint is not none
  @hint = find_hint(game.puzzle, game.notes)
  if @hint is some(:step(step)) { replay.show_entry(step.entry) }
}

pub fn dismiss() { @hint = none }

// A hint is about the notes as they were, so it goes when they change.
task drop_stale_hint {
  restart on game.ticket, game.book

  dismiss()
}

pub fn follow() {
  if @hint is some(hint) { writing.write(with_hint(game.book, hint)) }
}

pub live stall: Int? = match @hint {
  some(:mistake(truth)) => truth.stall
  some(:step(step)) => step.stall
  none => none
}

pub fn rules_out(mark: Mark) -> Bool {
  @is_explained
    and @hint is some(:step(step))
    and step.stall == mark.stall
    and step.ruled_out.has(mark.choice)
}
