// Breaks the total in a reason down by stall.
import ./clash { Clash, is_closest }
import ./diary { Entry }
import ./grid { Amps, Grid, Plug }
import ./options { Options, allows }

// A stall in a reason's total, with the least and the most that it could add to that fuse. The
// least is 0 if the stall may be on a cord that doesn't draw through the fuse.
pub data Share { stall: Int, least: Amps, most: Amps }

pub spec fn add_up_to(shares: [Share], clash: Clash) -> Bool {
  match clash {
    :too_much(_, least) => shares.sum(share => share.least) == least
    :too_little(_, most) => shares.sum(share => share.most) == most
    else => shares.is_empty()
  }
}

// Whether each of these stalls was running, and adds an amount in its range to the clash's fuse.
pub spec fn are_true_shares(
  shares: [Share],
  clash: Clash,
  grid: Grid,
  entry: Entry,
  wiring: [Plug],
) -> Bool {
  (:too_much(fuse, _) | :too_little(fuse, _)) = clash else return true
  every share in shares {
    entry.running.has(share.stall)
      and wiring.get(share.stall) is some(plug)
      and share.least <= grid.share(plug, fuse, entry.known_blown()) <= share.most
  }
}

// Returns the stalls that a clash's total counts, given the notes that it was taken from.
pub fn shares_of(clash: Clash, grid: Grid, notes: [Options], entry: Entry) -> List<Share> {
  require entry.is_about(notes.size)
  claim if is_closest(clash, grid, notes, entry) { add_up_to(result, clash) }
  claim every wiring: List<Plug> {
    if allows(notes, wiring) { are_true_shares(result, clash, grid, entry, wiring) }
  }

  match clash {
    :too_much(fuse, _) => shares_on(grid, notes, entry, fuse).filter(share => share.least > 0)
    :too_little(fuse, _) => shares_on(grid, notes, entry, fuse).filter(share => share.most > 0)
    else => []
  }
}

// Every running stall's share of the load on `fuse`.
fn shares_on(grid: Grid, notes: [Options], entry: Entry, fuse: Int) -> List<Share> {
  require entry.is_about(notes.size)

  entry.running.map(stall => Share {
    stall,
    least: notes[stall].least_share(grid, fuse, entry.known_blown()),
    most: notes[stall].most_share(grid, fuse, entry.known_blown()),
  })
}
