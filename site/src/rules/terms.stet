// Breaks the total in a reason down by stall.
import ./clash { Clash, is_closest }
import ./diary { Entry }
import ./grid { Amps, Grid, Plug }
import ./options { Options, allows }

// A stall in a total, with the least and the most that it could add.
pub data Term { stall: Int, least: Amps, most: Amps }

pub spec fn add_up_to(terms: [Term], clash: Clash) -> Bool {
  match clash {
    :too_much(_, least) => terms.sum(term => term.least) == least
    :too_little(_, most) => terms.sum(term => term.most) == most
    else => terms.is_empty()
  }
}

// Whether each of these stalls was running, and adds what its term says to the clash's fuse.
pub spec fn describe(
  terms: [Term],
  clash: Clash,
  grid: Grid,
  entry: Entry,
  wiring: [Plug],
) -> Bool {
  (:too_much(fuse, _) | :too_little(fuse, _)) = clash else return true
  every term in terms {
    entry.running.has(term.stall)
      and wiring.get(term.stall) is some(plug)
      and term.least <= grid.share(plug, fuse, entry.known_blown()) <= term.most
  }
}

// Returns the stalls that a clash's total counts, given the notes that it was taken from.
pub fn terms_of(clash: Clash, grid: Grid, notes: [Options], entry: Entry) -> List<Term> {
  require entry.is_about(notes.size)
  claim if is_closest(clash, grid, notes, entry) { add_up_to(result, clash) }
  claim every wiring: List<Plug> {
    if allows(notes, wiring) { describe(result, clash, grid, entry, wiring) }
  }

  match clash {
    :too_much(fuse, _) => shares_of(grid, notes, entry, fuse).filter(term => term.least > 0)
    :too_little(fuse, _) => shares_of(grid, notes, entry, fuse).filter(term => term.most > 0)
    else => []
  }
}

fn shares_of(grid: Grid, notes: [Options], entry: Entry, fuse: Int) -> List<Term> {
  require entry.is_about(notes.size)

  entry.running.map(stall => Term {
    stall,
    least: notes[stall].least_share(grid, fuse, entry.known_blown()),
    most: notes[stall].most_share(grid, fuse, entry.known_blown()),
  })
}
