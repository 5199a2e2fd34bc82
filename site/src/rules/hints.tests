import ./helpers { Tap, notebook_after, small_puzzle }
import ./levels { Level, Number, Ticket }
import ./notebook { Notebook }
import ./setter { set_puzzle }
import ./verdict { is_solved }

test "the first hint needs no sums" {
  expect find_hint(small_puzzle(), small_puzzle().fair.blank_notes())
    == some(:step(Step { entry: 2, stall: 0, ruled_out: [:cord(0)], clash: :went_dark(0, [1]) }))
}

test "loads that clash in the same way go together, with a total that's true of them all" {
  var notes = small_puzzle().fair.blank_notes()
  notes[0] = Options { cords: [1], loads: [3, 4] }
  notes[2].cords = [1]
  expect step_among(small_puzzle(), notes, 1, 2, [:load(1), :load(2), :load(3), :load(4)]) == Step {
    entry: 1,
    stall: 2,
    ruled_out: [:load(2), :load(3), :load(4)],
    clash: :too_much(1, 5),
    shares: [Share { stall: 0, least: 3, most: 4 }, Share { stall: 2, least: 2, most: 4 }],
  }

  var blank = small_puzzle().fair.blank_notes()
  expect step_among(small_puzzle(), blank, 0, 3, [:load(1), :load(2), :load(3), :load(4)]) == Step {
    entry: 0,
    stall: 3,
    ruled_out: [:load(1), :load(2)],
    clash: :too_little(0, 6),
    shares: [Share { stall: 0, least: 1, most: 4 }, Share { stall: 3, least: 1, most: 2 }],
  }
}

test "cords behind different blown fuses go together, with a reason that names each fuse once" {
  expect common_reason(:stayed_lit(4, [1]), :stayed_lit(4, [2])) == some(:stayed_lit(4, [1, 2]))
  expect common_reason(:stayed_lit(4, [1, 2]), :stayed_lit(4, [1])) == some(:stayed_lit(4, [1, 2]))
}

test "a mistake is pointed out before anything else" {
  var notes = small_puzzle().fair.blank_notes()
  notes[2].loads = [2, 3]
  expect find_hint(small_puzzle(), notes) == some(:mistake(Mark { stall: 2, choice: :load(1) }))
}

// Follows the hints, and returns whether they ended at the answer.
fn hints_finish(puzzle: Puzzle, take book: Notebook) -> Bool {
  for _ in 0..200 {
    notes = book.notes(puzzle.fair)
    hint = find_hint(puzzle, notes) else return is_solved(puzzle, notes)
    book = with_hint(book, hint)
  }

  false
}

test "the hints alone solve a puzzle of any level" {
  set_time_limit(120s)
  puzzle = set_puzzle(Ticket { level: Level.all[each(0..5)], number: Number(each(3, 4)) })
  expect hints_finish(puzzle, Notebook {})
}

test "the hints lead to the answer from any state of the notebook" (taps: List<Tap>) {
  expect hints_finish(small_puzzle(), notebook_after(small_puzzle().fair, taps))
}
