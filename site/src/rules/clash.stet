// The reasoning that a player can do with one diary entry. It compares each stall's cords with its
// light, and each fuse's totals with what that fuse did.
import ./diary { Entry, Outcome }
import ./grid { Grid, Plug, settles_one_way }
import ./options { Options, allows, are_filled_in, are_within, has_answers }
import ./totals { least_on, most_on, totals_are_bounds, totals_are_exact, totals_widen }

// Why some notes can't be squared with an entry.
pub type Clash =
  // Each of the stall's cords is behind one of these fuses, which blew.
  | stayed_lit(stall: Int, behind: List<Int>)
  // None of the stall's cords is behind any of the fuses that blew.
  | went_dark(stall: Int, blown: List<Int>)
  // A fuse held, but would have carried this much or more.
  | too_much(fuse: Int, least: Int)
  // A fuse blew, but would have carried this much or less.
  | too_little(fuse: Int, most: Int)
  | nothing_blows

pub fn Clash.is_total(self) -> Bool { self is :too_much(_, _) | :too_little(_, _) }

// Whether a clash has the lights and the fuses as the entry does, and a total that's on the wrong
// side of its fuse's rating.
pub spec fn Clash.quotes(self, grid: Grid, entry: Entry) -> Bool {
  match self {
    :stayed_lit(stall, behind) => {
      entry.light_of(stall) == :lit and behind.all(fuse => entry.fate_of(fuse) == :blew)
    }
    :went_dark(stall, blown) => entry.light_of(stall) == :dark and blown == entry.known_blown()
    :too_much(fuse, least) =>
      entry.fate_of(fuse) == :held and grid.cords.get(fuse) is some(cord) and least > cord.rating
    :too_little(fuse, most) =>
      entry.fate_of(fuse) == :blew and grid.cords.get(fuse) is some(cord) and most <= cord.rating
    :nothing_blows => entry.report == :smudged
  }
}

// Whether what a clash says about a stall's cord, or about the loads, is true of this wiring. A
// total takes the entry's blown fuses as given, whichever ones this wiring would really blow.
pub spec fn Clash.describes(self, grid: Grid, entry: Entry, wiring: [Plug]) -> Bool {
  entry.is_about(wiring.size) and match self {
    :stayed_lit(stall, behind) =>
      wiring.get(stall) is some(plug) and grid.is_cut_off(plug.cord, behind)
    :went_dark(stall, blown) =>
      wiring.get(stall) is some(plug) and not grid.is_cut_off(plug.cord, blown)
    :too_much(fuse, least) =>
      grid.load_on(fuse, wiring, entry.running, entry.known_blown()) >= least
    :too_little(fuse, most) =>
      grid.load_on(fuse, wiring, entry.running, entry.known_blown()) <= most
    :nothing_blows => grid.settle(wiring, entry.running).is_empty()
  }
}

// Whether a clash's total, if it has one, is the closest that these notes give.
pub spec fn is_closest(clash: Clash, grid: Grid, notes: [Options], entry: Entry) -> Bool {
  entry.is_about(notes.size) and match clash {
    :too_much(fuse, least) =>
      least == least_on(grid, fuse, notes, entry.running, entry.known_blown())
    :too_little(fuse, most) =>
      most == most_on(grid, fuse, notes, entry.running, entry.known_blown())
    else => true
  }
}

// A reason is never beside the point. If it's true of a wiring, that wiring doesn't fit the entry.
pub proof fn a_true_reason_refutes(clash: Clash, grid: Grid, entry: Entry, wiring: [Plug]) {
  require clash.quotes(grid, entry) and clash.describes(grid, entry, wiring)
  claim not entry.fits(grid, wiring)
}

// Whether each light and each fuse, taken by itself, could have done what the entry says.
pub spec fn is_plausible(grid: Grid, notes: [Options], entry: Entry) -> Bool {
  entry.is_about(notes.size) and match entry.report {
    :legible(outcome) => {
      lights_agree(grid, notes, entry.running, outcome)
        and totals_agree(grid, notes, entry.running, outcome.blown)
    }
    :smudged => any fuse, cord in grid.cords {
      most_on(grid, fuse, notes, entry.running, []) > cord.rating
    }
  }
}

spec fn lights_agree(grid: Grid, notes: [Options], running: [Int], outcome: Outcome) -> Bool {
  every stall in running {
    any cord in notes[stall].cords {
      grid.is_cut_off(cord, outcome.blown) == outcome.dark.has(stall)
    }
  }
}

spec fn totals_agree(grid: Grid, notes: [Options], running: [Int], blown: [Int]) -> Bool {
  every fuse, cord in grid.cords {
    if blown.has(fuse) {
      most_on(grid, fuse, notes, running, blown) > cord.rating
    } else {
      least_on(grid, fuse, notes, running, blown) <= cord.rating
    }
  }
}

// Crossing more out never hides a clash.
pub proof fn wider_is_plausible(grid: Grid, notes: [Options], wider: [Options], entry: Entry) {
  require has_answers(notes) and are_within(notes, wider) and is_plausible(grid, notes, entry)
  claim is_plausible(grid, wider, entry)

  (running, blown) = (entry.running, entry.known_blown())
  prove every fuse in 0..grid.cords.size {
    least_on(grid, fuse, wider, running, blown) <= least_on(grid, fuse, notes, running, blown)
      and most_on(grid, fuse, notes, running, blown) <= most_on(grid, fuse, wider, running, blown)
  } by {
    totals_widen(grid, fuse, notes, wider, running, blown)
  }
}

// Returns a reason why no wiring that the notes allow can fit the entry, if it can see one.
pub fn find_clash(grid: Grid, notes: [Options], entry: Entry) -> Clash? {
  require entry.is_about(notes.size)
  claim (result is none) == is_plausible(grid, notes, entry)
  claim every wiring: List<Plug> {
    if allows(notes, wiring) and entry.fits(grid, wiring) { result is none }
  }

  claim if result is some(found) { found.quotes(grid, entry) }
  claim if result is some(found) { is_closest(found, grid, notes, entry) }
  claim every wiring: List<Plug> {
    if allows(notes, wiring) and result is some(found) { found.describes(grid, entry, wiring) }
  }

  match entry.report {
    :legible(outcome) => {
      if clash_of_lights(grid, notes, entry.running, outcome) is some(clash) { return clash }
      clash_of_totals(grid, notes, entry.running, outcome.blown)
    }
    :smudged => if could_blow(grid, notes, entry.running) { none } else { :nothing_blows }
  }
}

// Once an entry's stalls are filled in, no misfit gets past `find_clash`. `truth` only shows that
// the entry is one that a fair could write.
pub proof fn no_clash_is_a_fit(
  grid: Grid,
  notes: [Options],
  entry: Entry,
  truth: [Plug],
  wiring: [Plug],
) {
  require is_plausible(grid, notes, entry) and entry.fits(grid, truth)
  require allows(notes, wiring) and are_filled_in(notes, entry.running)
  claim entry.fits(grid, wiring)

  (running, blown) = (entry.running, entry.known_blown())
  prove every fuse in 0..grid.cords.size {
    least_on(grid, fuse, notes, running, blown) == grid.load_on(fuse, wiring, running, blown)
      and most_on(grid, fuse, notes, running, blown) == grid.load_on(fuse, wiring, running, blown)
  } by {
    totals_are_exact(grid, fuse, notes, wiring, running, blown)
  }

  if entry.report is :legible(written) {
    settles_one_way(grid, wiring, running, blown)

    // The same fuses blow, and `lights_agree` has the same stalls behind them.
    filter_same(
      running,
      stall => grid.is_cut_off(wiring[stall].cord, blown),
      stall => grid.is_cut_off(truth[stall].cord, blown),
    )
  } else {
    diary.a_blown_fuse_shows(grid, wiring, running)
  }
}

fn clash_of_lights(grid: Grid, notes: [Options], running: [Int], outcome: Outcome) -> Clash? {
  require every stall in running { 0 <= stall < notes.size }
  claim (result is none) == lights_agree(grid, notes, running, outcome)
  claim every wiring: List<Plug> {
    if allows(notes, wiring) and diary.outcome_of(grid, wiring, running) == outcome {
      result is none
    }
  }

  for stall in running {
    was_dark = outcome.dark.has(stall)
    cords = notes[stall].cords
    if cords.all(cord => grid.is_cut_off(cord, outcome.blown) != was_dark) {
      if was_dark { return :went_dark(stall, outcome.blown) }
      behind = outcome.blown.filter(fuse => cords.any(cord => grid.feeds(fuse, cord)))
      return :stayed_lit(stall, behind)
    }
  }

  none
}

fn clash_of_totals(grid: Grid, notes: [Options], running: [Int], blown: [Int]) -> Clash? {
  require every stall in running { 0 <= stall < notes.size }
  claim (result is none) == totals_agree(grid, notes, running, blown)
  claim every wiring: List<Plug> {
    if allows(notes, wiring) and grid.settle(wiring, running) == blown { result is none }
  }

  for fuse, cord in reverse grid.cords {
    prove every wiring: List<Plug> {
      if allows(notes, wiring) {
        least_on(grid, fuse, notes, running, blown)
          <= grid.load_on(fuse, wiring, running, blown)
          <= most_on(grid, fuse, notes, running, blown)
      }
    } by {
      totals_are_bounds(grid, fuse, notes, wiring, running, blown)
    }

    if blown.has(fuse) {
      most = most_on(grid, fuse, notes, running, blown)
      if most <= cord.rating { return :too_little(fuse, most) }
    } else {
      least = least_on(grid, fuse, notes, running, blown)
      if least > cord.rating { return :too_much(fuse, least) }
    }
  }

  none
}

// The first fuse to blow has nothing cut off beyond it, so it's enough to try each fuse that way.
fn could_blow(grid: Grid, notes: [Options], running: [Int]) -> Bool {
  require every stall in running { 0 <= stall < notes.size }
  claim every wiring: List<Plug> {
    if allows(notes, wiring) and not grid.settle(wiring, running).is_empty() { result }
  }

  for fuse, cord in grid.cords {
    if most_on(grid, fuse, notes, running, []) > cord.rating { return true }
  }

  prove every wiring: List<Plug> {
    if allows(notes, wiring) { grid.settle(wiring, running).is_empty() }
  } by {
    nothing_blows(grid, notes, wiring, running)
  }

  false
}

proof fn nothing_blows(grid: Grid, notes: [Options], wiring: [Plug], running: [Int]) {
  require every stall in running { 0 <= stall < notes.size }
  require allows(notes, wiring)
  require every fuse, cord in grid.cords { most_on(grid, fuse, notes, running, []) <= cord.rating }
  claim grid.settle(wiring, running).is_empty()

  blown = grid.settle(wiring, running)
  if blown.first() is some(fuse) {
    sum_le(
      running,
      stall => grid.share(wiring[stall], fuse, blown),
      stall => notes[stall].most_share(grid, fuse, []),
    )
    prove blown.has(fuse)
  }
}
