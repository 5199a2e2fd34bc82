// The diary written out as sums. Nothing here is given the puzzle, so nothing can use its answer.
import ./clash { is_plausible }
import ./diary { Entry }
import ./grid { Amps, Grid, Plug }
import ./numbers { below }
import ./options { Options, allows, has_answers }
import ./places { have_places, on_places }
import ./totals { least_on, most_on, totals_are_bounds }

// A stall in a sum, with the least and the most of its open loads.
pub data Term { stall: Int, least: Amps, most: Amps }

pub type Limit = at_most(Int) | at_least(Int)

// A sum is about one fuse, unless its entry is smudged. Then it has all that could have blown.
pub data Sum { fuses: List<Int>, terms: List<Term>, limit: Limit }

pub spec fn Sum.is_true_of(self, wiring: [Plug]) -> Bool {
  total = @terms.sum(term => wiring[term.stall].load)
  match @limit {
    :at_most(most) => total <= most
    :at_least(least) => total >= least
  }
}

pub fn Sum.counts(self, stall: Int) -> Bool { @terms.any(term => term.stall == stall) }

pub fn Sum.is_spent(self) -> Bool {
  match @limit {
    :at_most(most) => @terms.sum(term => term.most) <= most
    :at_least(least) => @terms.sum(term => term.least) >= least
  }
}

pub fn Sum.is_broken(self) -> Bool {
  match @limit {
    :at_most(most) => @terms.sum(term => term.least) > most
    :at_least(least) => @terms.sum(term => term.most) < least
  }
}

// Whether each term has its stall's least and most open loads.
pub spec fn Sum.shows(self, notes: [Options]) -> Bool {
  every term in @terms {
    0 <= term.stall < notes.size
      and term.least == (notes[term.stall].loads.min() else 0)
      and term.most == (notes[term.stall].loads.max() else 0)
  }
}

// A sum is spent just when every choice of open loads satisfies it, and broken just when none does.
pub proof fn spent_and_broken_are_exact(sum: Sum, notes: [Options]) {
  require sum.shows(notes) and has_answers(notes)
  claim sum.is_spent() == every wiring: List<Plug> {
    if allows(notes, wiring) { sum.is_true_of(wiring) }
  }

  claim sum.is_broken() == every wiring: List<Plug> {
    if allows(notes, wiring) { not sum.is_true_of(wiring) }
  }

  // The lightest loads and the heaviest settle both questions.
  light = notes.map(options => Plug { cord: options.cords[0], load: options.loads.min() else 0 })
  heavy = notes.map(options => Plug { cord: options.cords[0], load: options.loads.max() else 0 })
  prove allows(notes, light) and allows(notes, heavy)
  sum_same(sum.terms, term => light[term.stall].load, term => term.least)
  sum_same(sum.terms, term => heavy[term.stall].load, term => term.most)
  prove sum.is_spent() == (sum.is_true_of(light) and sum.is_true_of(heavy))
  prove sum.is_broken() == not (sum.is_true_of(light) or sum.is_true_of(heavy))
}

// Returns all of an entry's sums, even those that are spent, in the order of their fuses.
pub fn sums_of(grid: Grid, notes: [Options], entry: Entry) -> List<Sum> {
  require entry.is_about(notes.size)
  claim every sum in result { sum.shows(notes) }

  // Unless it's smudged or a stall has no place, an entry has a sum for each fuse.
  claim if not have_places(grid, notes, entry) {
    result.is_empty()
  } else if entry.report == :smudged {
    result.size == if is_plausible(grid, notes, entry) { 1 } else { 0 }
  } else {
    result.size == grid.cords.size and every fuse, cord in grid.cords {
      result[fuse].fuses == [fuse] and match result[fuse].limit {
        :at_most(most) => entry.fate_of(fuse) == :held and most == cord.rating
        :at_least(least) => entry.fate_of(fuse) == :blew and least == cord.rating + 1
      }
    }
  }

  // A broken sum is just what the solver would see, with each stall on its places.
  claim if on_places(grid, notes, entry) is some(placed) and entry.report != :smudged {
    result.any(sum => sum.is_broken()) != is_plausible(grid, placed, entry)
  }

  claim if entry.report == :smudged { not result.any(sum => sum.is_broken()) }

  // The harm: a sum that leads the player away from a wiring that could be the answer.
  claim every wiring: List<Plug> {
    if allows(notes, wiring) and entry.fits(grid, wiring) {
      every sum in result { sum.is_true_of(wiring) }
    }
  }

  placed = on_places(grid, notes, entry) else return []
  if entry.report == :smudged { return smudged_sums(grid, notes, entry.running) }
  List.filled_by(grid.cords.size, fuse => sum_for(grid, placed, entry, fuse))
}

fn sum_for(grid: Grid, placed: [Options], entry: Entry, fuse: Int) -> Sum {
  require entry.is_about(placed.size) and 0 <= fuse < grid.cords.size
  claim result.shows(placed)
  claim result.is_broken()
    == if entry.known_blown().has(fuse) {
      most_on(grid, fuse, placed, entry.running, entry.known_blown()) <= grid.cords[fuse].rating
    } else {
      least_on(grid, fuse, placed, entry.running, entry.known_blown()) > grid.cords[fuse].rating
    }

  claim every wiring: List<Plug> {
    if allows(placed, wiring) and grid.settle(wiring, entry.running) == entry.known_blown() {
      result.is_true_of(wiring)
    }
  } by {
    load_is_between(grid, placed, wiring, entry.running, entry.known_blown(), fuse)
  }

  (blown, rating) = (entry.known_blown(), Int(grid.cords[fuse].rating))
  if blown.has(fuse) {
    stalls = entry.running.filter(stall => placed[stall].may_reach(grid, fuse, blown))
    Sum { fuses: [fuse], terms: terms_for(placed, stalls), limit: :at_least(rating + 1) }
  } else {
    stalls = entry.running.filter(stall => placed[stall].must_reach(grid, fuse, blown))
    Sum { fuses: [fuse], terms: terms_for(placed, stalls), limit: :at_most(rating) }
  }
}

// A fuse carries all the stalls that must reach it, and none but those that may.
proof fn load_is_between(
  grid: Grid,
  notes: [Options],
  wiring: [Plug],
  running: [Int],
  blown: [Int],
  fuse: Int,
) {
  require allows(notes, wiring) and every stall in running { 0 <= stall < notes.size }

  spec sure = terms_for(notes, running.filter(stall => notes[stall].must_reach(grid, fuse, blown)))
  spec possible =
    terms_for(notes, running.filter(stall => notes[stall].may_reach(grid, fuse, blown)))
  claim sure.sum(term => wiring[term.stall].load) <= grid.load_on(fuse, wiring, running, blown)
  claim possible.sum(term => wiring[term.stall].load) >= grid.load_on(fuse, wiring, running, blown)

  sum_le(
    running,
    stall => if notes[stall].must_reach(grid, fuse, blown) { wiring[stall].load } else { 0 },
    stall => grid.share(wiring[stall], fuse, blown),
  )
  sum_le(
    running,
    stall => grid.share(wiring[stall], fuse, blown),
    stall => if notes[stall].may_reach(grid, fuse, blown) { wiring[stall].load } else { 0 },
  )
}

// Some fuse was the first to blow, with nothing cut off beyond it.
fn smudged_sums(grid: Grid, notes: [Options], running: [Int]) -> List<Sum> {
  require every stall in running { 0 <= stall < notes.size }
  claim every sum in result { sum.shows(notes) and not sum.is_broken() }
  claim every wiring: List<Plug> {
    if allows(notes, wiring) and not grid.settle(wiring, running).is_empty() {
      every sum in result { sum.is_true_of(wiring) }
    }
  }

  fuses = overloadable(grid, notes, running)
  weakest = fuses.min_by(fuse => grid.cords[fuse].rating) else return []
  lowest = Int(grid.cords[weakest].rating)
  terms = terms_behind(grid, notes, running, fuses)
  prove every wiring: List<Plug> {
    if allows(notes, wiring) and not grid.settle(wiring, running).is_empty() {
      terms.sum(term => wiring[term.stall].load) > lowest
    }
  } by {
    first = grid.settle(wiring, running)[0]
    overloaded_from_the_start(grid, notes, wiring, running, first)
    prove fuses.has(first) and lowest <= grid.cords[first].rating
  }

  [Sum { fuses, terms, limit: :at_least(lowest + 1) }]
}

fn overloadable(grid: Grid, notes: [Options], running: [Int]) -> List<Int> {
  require every stall in running { 0 <= stall < notes.size }
  claim every fuse: Int {
    result.has(fuse)
      == (0 <= fuse < grid.cords.size
        and most_on(grid, fuse, notes, running, []) > grid.cords[fuse].rating)
  }

  below(grid.cords.size)
    .filter(fuse => most_on(grid, fuse, notes, running, []) > grid.cords[fuse].rating)
}

// The running stalls that could be behind any of these fuses.
fn terms_behind(grid: Grid, notes: [Options], running: [Int], fuses: [Int]) -> List<Term> {
  require every stall in running { 0 <= stall < notes.size }
  claim every fuse in fuses {
    most_on(grid, fuse, notes, running, []) <= result.sum(term => term.most)
  } by {
    sum_le(
      running,
      stall => notes[stall].most_share(grid, fuse, []),
      stall => if may_be_behind(grid, notes[stall], fuses) {
        notes[stall].loads.max() else 0
      } else {
        0
      },
    )
  }

  claim every wiring: List<Plug> {
    every fuse in fuses {
      if allows(notes, wiring) {
        grid.load_on(fuse, wiring, running, []) <= result.sum(term => wiring[term.stall].load)
      }
    }
  }

  terms_for(notes, running.filter(stall => may_be_behind(grid, notes[stall], fuses)))
}

fn may_be_behind(grid: Grid, options: Options, fuses: [Int]) -> Bool {
  fuses.any(fuse => options.may_reach(grid, fuse, []))
}

// A fuse that blew was overloaded before anything was cut off, and the notes allow for that.
proof fn overloaded_from_the_start(
  grid: Grid,
  notes: [Options],
  wiring: [Plug],
  running: [Int],
  fuse: Int,
) {
  require every stall in running { 0 <= stall < notes.size }
  require allows(notes, wiring) and grid.settle(wiring, running).has(fuse)
  claim grid.load_on(fuse, wiring, running, []) > grid.cords[fuse].rating
  claim most_on(grid, fuse, notes, running, []) > grid.cords[fuse].rating

  totals_are_bounds(grid, fuse, notes, wiring, running, [])
}

fn terms_for(notes: [Options], stalls: [Int]) -> List<Term> {
  require every stall in stalls { 0 <= stall < notes.size }

  stalls.map(stall => {
    Term { stall, least: notes[stall].loads.min() else 0, most: notes[stall].loads.max() else 0 }
  })
}

// A line of the sheet. `entry` is a position in the diary.
pub data Line { entry: Int, sum: Sum }

// Returns the diary's live and broken sums, by time and then by fuse.
pub fn sheet_of(grid: Grid, notes: [Options], diary: [Entry]) -> List<Line> {
  require every entry in diary { entry.is_about(notes.size) }
  claim every line: Line { result.has(line) == belongs(line, grid, notes, diary) }

  var lines = List<Line>()
  for at, entry in diary { lines.append(lines_of(sums_of(grid, notes, entry), at)) }

  lines
}

spec fn belongs(line: Line, grid: Grid, notes: [Options], diary: [Entry]) -> Bool {
  diary.get(line.entry) is some(entry)
    and entry.is_about(notes.size)
    and sums_of(grid, notes, entry).has(line.sum)
    and not line.sum.is_spent()
}

fn lines_of(sums: [Sum], entry: Int) -> List<Line> {
  claim every line: Line {
    result.has(line) == (line.entry == entry and sums.has(line.sum) and not line.sum.is_spent())
  }

  var lines = List<Line>()
  for sum in sums {
    if not sum.is_spent() { lines.push(Line { entry, sum }) }
  }

  lines
}
