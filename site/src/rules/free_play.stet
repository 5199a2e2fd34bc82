// Switching stalls on and off once a puzzle is solved.
import ./diary { Entry, outcome_of }
import ./numbers { subsets_below }
import ./puzzle { Puzzle }

// What happens with these stalls on, and fresh fuses in every cord.
pub fn try_out(puzzle: Puzzle, running: [Int]) -> Entry {
  require every stall in running { 0 <= stall < puzzle.answer.size }
  claim result.running == running and result.fits(puzzle.fair.grid, puzzle.answer)
  claim result.report != :smudged

  Entry { running, report: :legible(outcome_of(puzzle.fair.grid, puzzle.answer, running)) }
}

// As many stalls as can run at once without blowing a fuse.
pub fn brightest(puzzle: Puzzle) -> List<Int> {
  claim puzzle.fair.grid.settle(puzzle.answer, result).is_empty()

  safe = subsets_below(puzzle.answer.size)
    .filter(running => puzzle.fair.grid.settle(puzzle.answer, running).is_empty())
  safe.max_by(running => running.size) else panic("a fuse blew with nothing running")
}
