// The sheet of sums, and how much of it the player has asked to see.
import storage
import ./game
import ./rules/sums

pub live lines = sums.sheet_of(game.puzzle.fair.grid, game.notes, game.puzzle.diary)

// The stall whose sums alone are on the sheet.
pub var narrowed_to: Int? = none

pub fn narrow(stall: Int?) { @narrowed_to = stall }

task drop_stale_stall {
  restart on game.ticket

  @narrowed_to = none
}

// This has a key of its own, so that folding the sheet never touches the notes.
live folded = storage.slot("street-fair-folded", false, shows_notice: false)
pub live is_folded = @folded.value

pub fn toggle_fold() { @folded.set(not @is_folded) }
