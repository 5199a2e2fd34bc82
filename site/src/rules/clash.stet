// The reasoning that a player can do with one diary entry. It adds up the least and the most that
// each fuse could have carried, and compares those totals with what the fuse did.
import ./diary { Entry, Outcome }
import ./grid { Amps, Grid, Plug, settles_one_way }
import ./numbers { is_rising }

// What hasn't been ruled out for one stall. A list of these, one for each stall, is called notes.
pub data Options { cords: List<Int>, loads: List<Amps> }

// Whether the notes leave this wiring open.
pub spec fn allows(notes: [Options], wiring: [Plug]) -> Bool {
  notes.size == wiring.size and every stall, plug in wiring {
    notes[stall].cords.has(plug.cord) and notes[stall].loads.has(plug.load)
  }
}

// Whether every stall still has a cord and a load.
pub spec fn has_answers(notes: [Options]) -> Bool {
  every options in notes { options.cords.size > 0 and options.loads.size > 0 }
}

// Whether no cord or load is listed twice, so that a list of one means that it's settled.
pub spec fn has_no_repeats(notes: [Options]) -> Bool {
  every options in notes { is_rising(options.cords) and is_rising(options.loads) }
}

pub spec fn Options.is_within(self, wider: Options) -> Bool {
  @cords.all(cord => wider.cords.has(cord)) and @loads.all(load => wider.loads.has(load))
}

// Whether these notes have ruled out all that the wider ones have.
pub spec fn are_within(notes: [Options], wider: [Options]) -> Bool {
  notes.size == wider.size and every stall, options in notes { options.is_within(wider[stall]) }
}

// Why some notes can't be squared with an entry.
pub type Clash =
  // Each of the stall's cords is behind one of these fuses, which blew.
  | stayed_lit(stall: Int, behind: List<Int>)
  // None of the stall's cords is behind any of the fuses that blew.
  | went_dark(stall: Int, blown: List<Int>)
  // A fuse held, but would have carried this much or more.
  | too_much(fuse: Int, least: Int)
  // A fuse blew, but would have carried this much or less.
  | too_little(fuse: Int, most: Int)
  | nothing_blows

pub fn Clash.is_total(self) -> Bool { self is :too_much(_, _) | :too_little(_, _) }

// Whether a clash has the lights and the fuses as the entry does, and a total that's on the wrong
// side of its fuse's rating.
pub spec fn Clash.quotes(self, grid: Grid, entry: Entry) -> Bool {
  match self {
    :stayed_lit(stall, behind) => {
      entry.light_of(stall) == :lit and behind.all(fuse => entry.fate_of(fuse) == :blew)
    }
    :went_dark(stall, blown) => entry.light_of(stall) == :dark and blown == entry.known_blown()
    :too_much(fuse, least) =>
      entry.fate_of(fuse) == :held and grid.cords.get(fuse) is some(cord) and least > cord.rating
    :too_little(fuse, most) =>
      entry.fate_of(fuse) == :blew and grid.cords.get(fuse) is some(cord) and most <= cord.rating
    :nothing_blows => entry.report == :smudged
  }
}

// Whether what a clash says about a stall's cord, or about the loads, is true of this wiring. A
// total takes the entry's blown fuses as given, whichever ones this wiring would really blow.
pub spec fn Clash.describes(self, grid: Grid, entry: Entry, wiring: [Plug]) -> Bool {
  entry.is_about(wiring.size) and match self {
    :stayed_lit(stall, behind) =>
      wiring.get(stall) is some(plug) and grid.is_cut_off(plug.cord, behind)
    :went_dark(stall, blown) =>
      wiring.get(stall) is some(plug) and not grid.is_cut_off(plug.cord, blown)
    :too_much(fuse, least) =>
      grid.load_on(fuse, wiring, entry.running, entry.known_blown()) >= least
    :too_little(fuse, most) =>
      grid.load_on(fuse, wiring, entry.running, entry.known_blown()) <= most
    :nothing_blows => grid.settle(wiring, entry.running).is_empty()
  }
}

// Whether a clash's total, if it has one, is the closest that these notes give.
pub spec fn is_closest(clash: Clash, grid: Grid, notes: [Options], entry: Entry) -> Bool {
  entry.is_about(notes.size) and match clash {
    :too_much(fuse, least) =>
      least == least_on(grid, fuse, notes, entry.running, entry.known_blown())
    :too_little(fuse, most) =>
      most == most_on(grid, fuse, notes, entry.running, entry.known_blown())
    else => true
  }
}

// A reason is never beside the point. If it's true of a wiring, that wiring doesn't fit the entry.
pub proof fn a_true_reason_refutes(clash: Clash, grid: Grid, entry: Entry, wiring: [Plug]) {
  require clash.quotes(grid, entry) and clash.describes(grid, entry, wiring)
  claim not entry.fits(grid, wiring)
}

// Whether a stall draws through `fuse` from all of its cords.
pub fn Options.must_reach(self, grid: Grid, fuse: Int, blown: [Int]) -> Bool {
  @cords.all(cord => grid.reaches(cord, fuse, blown))
}

// Whether it does from any of them.
pub fn Options.may_reach(self, grid: Grid, fuse: Int, blown: [Int]) -> Bool {
  @cords.any(cord => grid.reaches(cord, fuse, blown))
}

// What a stall is sure to add to the load on `fuse`.
pub fn Options.least_share(self, grid: Grid, fuse: Int, blown: [Int]) -> Amps {
  if @must_reach(grid, fuse, blown) { @loads.min() else 0 } else { 0 }
}

// The most that it could add.
pub fn Options.most_share(self, grid: Grid, fuse: Int, blown: [Int]) -> Amps {
  if @may_reach(grid, fuse, blown) { @loads.max() else 0 } else { 0 }
}

pub fn least_on(grid: Grid, fuse: Int, notes: [Options], running: [Int], blown: [Int]) -> Int {
  require every stall in running { 0 <= stall < notes.size }

  running.sum(stall => notes[stall].least_share(grid, fuse, blown))
}

pub fn most_on(grid: Grid, fuse: Int, notes: [Options], running: [Int], blown: [Int]) -> Int {
  require every stall in running { 0 <= stall < notes.size }

  running.sum(stall => notes[stall].most_share(grid, fuse, blown))
}

// Whichever wiring is the true one, its load on a fuse is between the two totals.
pub proof fn totals_are_bounds(
  grid: Grid,
  fuse: Int,
  notes: [Options],
  wiring: [Plug],
  running: [Int],
  blown: [Int],
) {
  require every stall in running { 0 <= stall < notes.size }
  require allows(notes, wiring)
  claim least_on(grid, fuse, notes, running, blown) <= grid.load_on(fuse, wiring, running, blown)
  claim grid.load_on(fuse, wiring, running, blown) <= most_on(grid, fuse, notes, running, blown)

  // Each bound holds stall by stall, and so it holds of the sums.
  sum_le(
    running,
    stall => notes[stall].least_share(grid, fuse, blown),
    stall => grid.share(wiring[stall], fuse, blown),
  )
  sum_le(
    running,
    stall => grid.share(wiring[stall], fuse, blown),
    stall => notes[stall].most_share(grid, fuse, blown),
  )
}

// Neither total could be any closer, since some wiring that the notes allow comes to each.
pub proof fn totals_are_reached(
  grid: Grid,
  fuse: Int,
  notes: [Options],
  running: [Int],
  blown: [Int],
) {
  require has_answers(notes) and every stall in running { 0 <= stall < notes.size }
  claim any wiring: List<Plug> {
    allows(notes, wiring)
      and grid.load_on(fuse, wiring, running, blown) == least_on(grid, fuse, notes, running, blown)
  }

  claim any wiring: List<Plug> {
    allows(notes, wiring)
      and grid.load_on(fuse, wiring, running, blown) == most_on(grid, fuse, notes, running, blown)
  }

  light = notes.map(options => lightest_plug(options, grid, fuse, blown))
  prove allows(notes, light)
  prove grid.load_on(fuse, light, running, blown) == least_on(grid, fuse, notes, running, blown)
  heavy = notes.map(options => heaviest_plug(options, grid, fuse, blown))
  prove allows(notes, heavy)
  prove grid.load_on(fuse, heavy, running, blown) == most_on(grid, fuse, notes, running, blown)
}

// A stall's part in the wiring that loads `fuse` least. Only the proof above uses it, or the next.
fn lightest_plug(options: Options, grid: Grid, fuse: Int, blown: [Int]) -> Plug {
  claim if options.cords.size > 0 and options.loads.size > 0 {
    options.cords.has(result.cord)
      and options.loads.has(result.load)
      and grid.share(result, fuse, blown) == options.least_share(grid, fuse, blown)
  }

  away = options.cords.first_where(cord => not grid.reaches(cord, fuse, blown))
  Plug { cord: away else options.cords.first() else 0, load: options.loads.min() else 0 }
}

fn heaviest_plug(options: Options, grid: Grid, fuse: Int, blown: [Int]) -> Plug {
  claim if options.cords.size > 0 and options.loads.size > 0 {
    options.cords.has(result.cord)
      and options.loads.has(result.load)
      and grid.share(result, fuse, blown) == options.most_share(grid, fuse, blown)
  }

  through = options.cords.first_where(cord => grid.reaches(cord, fuse, blown))
  Plug { cord: through else options.cords.first() else 0, load: options.loads.max() else 0 }
}

// Whether each light and each fuse, taken by itself, could have done what the entry says.
pub spec fn is_plausible(grid: Grid, notes: [Options], entry: Entry) -> Bool {
  entry.is_about(notes.size) and match entry.report {
    :legible(outcome) => {
      lights_agree(grid, notes, entry.running, outcome)
        and totals_agree(grid, notes, entry.running, outcome.blown)
    }
    :smudged => any fuse, cord in grid.cords {
      most_on(grid, fuse, notes, entry.running, []) > cord.rating
    }
  }
}

spec fn lights_agree(grid: Grid, notes: [Options], running: [Int], outcome: Outcome) -> Bool {
  every stall in running {
    any cord in notes[stall].cords {
      grid.is_cut_off(cord, outcome.blown) == outcome.dark.has(stall)
    }
  }
}

spec fn totals_agree(grid: Grid, notes: [Options], running: [Int], blown: [Int]) -> Bool {
  every fuse, cord in grid.cords {
    if blown.has(fuse) {
      most_on(grid, fuse, notes, running, blown) > cord.rating
    } else {
      least_on(grid, fuse, notes, running, blown) <= cord.rating
    }
  }
}

// Crossing more out never hides a clash.
pub proof fn wider_is_plausible(grid: Grid, notes: [Options], wider: [Options], entry: Entry) {
  require has_answers(notes) and are_within(notes, wider) and is_plausible(grid, notes, entry)
  claim is_plausible(grid, wider, entry)

  (running, blown) = (entry.running, entry.known_blown())
  prove every fuse in 0..grid.cords.size {
    least_on(grid, fuse, wider, running, blown) <= least_on(grid, fuse, notes, running, blown)
      and most_on(grid, fuse, notes, running, blown) <= most_on(grid, fuse, wider, running, blown)
  } by {
    totals_widen(grid, fuse, notes, wider, running, blown)
  }
}

pub proof fn totals_widen(
  grid: Grid,
  fuse: Int,
  notes: [Options],
  wider: [Options],
  running: [Int],
  blown: [Int],
) {
  require every stall in running { 0 <= stall < notes.size }
  require has_answers(notes) and are_within(notes, wider)
  claim least_on(grid, fuse, wider, running, blown) <= least_on(grid, fuse, notes, running, blown)
  claim most_on(grid, fuse, notes, running, blown) <= most_on(grid, fuse, wider, running, blown)

  sum_le(
    running,
    stall => wider[stall].least_share(grid, fuse, blown),
    stall => notes[stall].least_share(grid, fuse, blown),
  )
  sum_le(
    running,
    stall => notes[stall].most_share(grid, fuse, blown),
    stall => wider[stall].most_share(grid, fuse, blown),
  )
}

// Returns a reason why no wiring that the notes allow can fit the entry, if it can see one.
pub fn find_clash(grid: Grid, notes: [Options], entry: Entry) -> Clash? {
  require entry.is_about(notes.size)
  claim (result is none) == is_plausible(grid, notes, entry)
  claim every wiring: List<Plug> {
    if allows(notes, wiring) and entry.fits(grid, wiring) { result is none }
  }

  claim if result is some(found) { found.quotes(grid, entry) }
  claim if result is some(found) { is_closest(found, grid, notes, entry) }
  claim every wiring: List<Plug> {
    if allows(notes, wiring) and result is some(found) { found.describes(grid, entry, wiring) }
  }

  match entry.report {
    :legible(outcome) => {
      if clash_of_lights(grid, notes, entry.running, outcome) is some(clash) { return clash }
      clash_of_totals(grid, notes, entry.running, outcome.blown)
    }
    :smudged => if could_blow(grid, notes, entry.running) { none } else { :nothing_blows }
  }
}

// Whether the notes leave just one cord and one load for each of these stalls.
pub spec fn are_filled_in(notes: [Options], stalls: [Int]) -> Bool {
  every stall in stalls {
    0 <= stall < notes.size and notes[stall].cords.size == 1 and notes[stall].loads.size == 1
  }
}

// Once an entry's stalls are filled in, no misfit gets past `find_clash`. `truth` only shows that
// the entry is one that a fair could write.
pub proof fn no_clash_is_a_fit(
  grid: Grid,
  notes: [Options],
  entry: Entry,
  truth: [Plug],
  wiring: [Plug],
) {
  require is_plausible(grid, notes, entry) and entry.fits(grid, truth)
  require allows(notes, wiring) and are_filled_in(notes, entry.running)
  claim entry.fits(grid, wiring)

  (running, blown) = (entry.running, entry.known_blown())
  prove every fuse in 0..grid.cords.size {
    least_on(grid, fuse, notes, running, blown) == grid.load_on(fuse, wiring, running, blown)
      and most_on(grid, fuse, notes, running, blown) == grid.load_on(fuse, wiring, running, blown)
  } by {
    totals_are_exact(grid, fuse, notes, wiring, running, blown)
  }

  if entry.report is :legible(written) {
    settles_one_way(grid, wiring, running, blown)

    // The same fuses blow, and `lights_agree` has the same stalls behind them.
    filter_same(
      running,
      stall => grid.is_cut_off(wiring[stall].cord, blown),
      stall => grid.is_cut_off(truth[stall].cord, blown),
    )
  } else {
    diary.a_blown_fuse_shows(grid, wiring, running)
  }
}

proof fn totals_are_exact(
  grid: Grid,
  fuse: Int,
  notes: [Options],
  wiring: [Plug],
  running: [Int],
  blown: [Int],
) {
  require allows(notes, wiring) and are_filled_in(notes, running)
  claim least_on(grid, fuse, notes, running, blown) == grid.load_on(fuse, wiring, running, blown)
  claim most_on(grid, fuse, notes, running, blown) == grid.load_on(fuse, wiring, running, blown)
}

fn clash_of_lights(grid: Grid, notes: [Options], running: [Int], outcome: Outcome) -> Clash? {
  require every stall in running { 0 <= stall < notes.size }
  claim (result is none) == lights_agree(grid, notes, running, outcome)
  claim every wiring: List<Plug> {
    if allows(notes, wiring) and diary.outcome_of(grid, wiring, running) == outcome {
      result is none
    }
  }

  for stall in running {
    was_dark = outcome.dark.has(stall)
    cords = notes[stall].cords
    if cords.all(cord => grid.is_cut_off(cord, outcome.blown) != was_dark) {
      if was_dark { return :went_dark(stall, outcome.blown) }
      behind = outcome.blown.filter(fuse => cords.any(cord => grid.feeds(fuse, cord)))
      return :stayed_lit(stall, behind)
    }
  }

  none
}

fn clash_of_totals(grid: Grid, notes: [Options], running: [Int], blown: [Int]) -> Clash? {
  require every stall in running { 0 <= stall < notes.size }
  claim (result is none) == totals_agree(grid, notes, running, blown)
  claim every wiring: List<Plug> {
    if allows(notes, wiring) and grid.settle(wiring, running) == blown { result is none }
  }

  for fuse, cord in reverse grid.cords {
    prove every wiring: List<Plug> {
      if allows(notes, wiring) {
        least_on(grid, fuse, notes, running, blown)
          <= grid.load_on(fuse, wiring, running, blown)
          <= most_on(grid, fuse, notes, running, blown)
      }
    } by {
      totals_are_bounds(grid, fuse, notes, wiring, running, blown)
    }

    if blown.has(fuse) {
      most = most_on(grid, fuse, notes, running, blown)
      if most <= cord.rating { return :too_little(fuse, most) }
    } else {
      least = least_on(grid, fuse, notes, running, blown)
      if least > cord.rating { return :too_much(fuse, least) }
    }
  }

  none
}

// The first fuse to blow has nothing cut off beyond it, so it's enough to try each fuse that way.
fn could_blow(grid: Grid, notes: [Options], running: [Int]) -> Bool {
  require every stall in running { 0 <= stall < notes.size }
  claim every wiring: List<Plug> {
    if allows(notes, wiring) and not grid.settle(wiring, running).is_empty() { result }
  }

  for fuse, cord in grid.cords {
    if most_on(grid, fuse, notes, running, []) > cord.rating { return true }
  }

  prove every wiring: List<Plug> {
    if allows(notes, wiring) { grid.settle(wiring, running).is_empty() }
  } by {
    nothing_blows(grid, notes, wiring, running)
  }

  false
}

proof fn nothing_blows(grid: Grid, notes: [Options], wiring: [Plug], running: [Int]) {
  require every stall in running { 0 <= stall < notes.size }
  require allows(notes, wiring)
  require every fuse, cord in grid.cords { most_on(grid, fuse, notes, running, []) <= cord.rating }
  claim grid.settle(wiring, running).is_empty()

  blown = grid.settle(wiring, running)
  if blown.first() is some(fuse) {
    sum_le(
      running,
      stall => grid.share(wiring[stall], fuse, blown),
      stall => notes[stall].most_share(grid, fuse, []),
    )
    prove blown.has(fuse)
  }
}
