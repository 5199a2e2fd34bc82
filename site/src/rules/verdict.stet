// How the player's notes stand against the diary.
import ./clash { Clash, find_clash, is_plausible }
import ./diary { Entry }
import ./grid { Grid, Plug }
import ./options { Options, allows, are_filled_in, has_answers, only_plug, only_wiring }
import ./places { have_places, on_places, suits_lights }
import ./puzzle { Puzzle }
import ./shares { Share, add_up_to, are_true_shares, shares_of }
import ./sums { sums_of }
import ./totals { least_on, most_on, totals_are_bounds, totals_are_reached }

// An entry is undecided until it clashes, or all of its stalls are filled in.
pub type Verdict = undecided | fits | clashes(Clash, List<Share>)

pub fn judge(puzzle: Puzzle, notes: [Options], at: Int) -> Verdict {
  require notes.size == puzzle.fair.stall_count and 0 <= at < puzzle.diary.size
  claim never panics
  claim terminates

  // A player who has made no mistake is never told that they have.
  claim if allows(notes, puzzle.answer) { result is not :clashes(_, _) }

  // A tick is true of every wiring that the notes allow, and a cross says that none of them fits.
  claim every wiring: List<Plug> {
    if allows(notes, wiring) and result != :undecided {
      (result == :fits) == puzzle.diary[at].fits(puzzle.fair.grid, wiring)
    }
  } by {
    if result == :fits {
      clash.no_clash_is_a_fit(puzzle.fair.grid, notes, puzzle.diary[at], puzzle.answer, wiring)
    }
  }

  // An entry whose stalls are filled in gets one or the other, and no other entry gets a tick.
  claim if result is not :clashes(_, _) {
    (result == :fits) == are_filled_in(notes, puzzle.diary[at].running)
  }

  claim (result is :clashes(_, _)) != is_plausible(
    puzzle.fair.grid,
    by_the_lights(puzzle.fair.grid, notes, puzzle.diary[at]),
    puzzle.diary[at],
  )

  // What a cross says is true however the rest of the notes are filled in. A total takes the lights
  // as given.
  claim if result is :clashes(found, shares) {
    found.quotes(puzzle.fair.grid, puzzle.diary[at]) and add_up_to(shares, found)
  }

  claim every wiring: List<Plug> {
    if allows(notes, wiring) and result is :clashes(found, shares) {
      (found.describes(puzzle.fair.grid, puzzle.diary[at], wiring)
          and are_true_shares(shares, found, puzzle.fair.grid, puzzle.diary[at], wiring))
        or (found.is_total() and not suits_lights(puzzle.fair.grid, puzzle.diary[at], wiring))
    }
  }

  entry = puzzle.diary[at]
  counted = by_the_lights(puzzle.fair.grid, notes, entry)
  if find_clash(puzzle.fair.grid, counted, entry) is some(clash) {
    return :clashes(clash, shares_of(clash, puzzle.fair.grid, counted, entry))
  }

  proof plausible_by_the_lights(puzzle.fair.grid, notes, entry)
  if entry.running.all(stall => only_plug(notes[stall]) is not none) { :fits } else { :undecided }
}

// The sheet and the diary agree: an entry has a cross just when it has a broken sum, or none at
// all.
pub proof fn crosses_follow_the_sums(puzzle: Puzzle, notes: [Options], at: Int) {
  require notes.size == puzzle.fair.stall_count and 0 <= at < puzzle.diary.size
  require has_answers(notes) and puzzle.fair.grid.cords.size > 0

  spec found = sums_of(puzzle.fair.grid, notes, puzzle.diary[at])
  claim (judge(puzzle, notes, at) is :clashes(_, _))
    == (found.is_empty() or found.any(sum => sum.is_broken()))
}

pub fn is_solved(puzzle: Puzzle, notes: [Options]) -> Bool {
  // Any full answer that explains the diary is accepted, and nothing else is.
  claim result
    == (only_wiring(notes) is some(wiring) and puzzle.fair.is_explained_by(puzzle.diary, wiring))

  only_wiring(notes) == some(puzzle.answer)
}

// The notes that a total is taken from. Each stall counts only on its places, unless one has none.
fn by_the_lights(grid: Grid, notes: [Options], entry: Entry) -> List<Options> {
  require entry.is_about(notes.size)

  on_places(grid, notes, entry) else notes
}

// Going by the lights hides no clash.
proof fn plausible_by_the_lights(grid: Grid, notes: [Options], entry: Entry) {
  require entry.is_about(notes.size)
    and is_plausible(grid, by_the_lights(grid, notes, entry), entry)
  claim if has_answers(notes) { is_plausible(grid, notes, entry) }

  if has_answers(notes) {
    clash.wider_is_plausible(grid, by_the_lights(grid, notes, entry), notes, entry)
  }
}

// The least and the most that a fuse carried, going by the notes and the lights.
pub data Reading { least: Int, most: Int }

// A smudged entry doesn't say what blew, so its readings are from before anything did.
pub fn read_meter(grid: Grid, notes: [Options], entry: Entry, fuse: Int) -> Reading {
  require entry.is_about(notes.size)
  claim every wiring: List<Plug> {
    if is_metered(grid, notes, entry, wiring) {
      result.least <= grid.load_on(fuse, wiring, entry.running, entry.known_blown()) <= result.most
    }
  } by {
    totals_are_bounds(
      grid,
      fuse,
      by_the_lights(grid, notes, entry),
      wiring,
      entry.running,
      entry.known_blown(),
    )
  }

  // The range is no wider than it has to be, since one of those wirings is at each end of it.
  claim if has_answers(notes) {
    is_possible(result.least, grid, notes, entry, fuse)
      and is_possible(result.most, grid, notes, entry, fuse)
  } by {
    totals_are_reached(
      grid,
      fuse,
      by_the_lights(grid, notes, entry),
      entry.running,
      entry.known_blown(),
    )
  }

  counted = by_the_lights(grid, notes, entry)
  Reading {
    least: least_on(grid, fuse, counted, entry.running, entry.known_blown()),
    most: most_on(grid, fuse, counted, entry.running, entry.known_blown()),
  }
}

spec fn is_metered(grid: Grid, notes: [Options], entry: Entry, wiring: [Plug]) -> Bool {
  allows(notes, wiring)
    and (suits_lights(grid, entry, wiring) or not have_places(grid, notes, entry))
}

spec fn is_possible(load: Int, grid: Grid, notes: [Options], entry: Entry, fuse: Int) -> Bool {
  any wiring: List<Plug> {
    is_metered(grid, notes, entry, wiring)
      and grid.load_on(fuse, wiring, entry.running, entry.known_blown()) == load
  }
}
