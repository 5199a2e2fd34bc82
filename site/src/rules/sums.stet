// The diary written out as sums. Nothing here is given the puzzle, so nothing can use its answer.
import ./clash { Options, allows, has_answers, most_on }
import ./diary { Entry }
import ./grid { Grid, Plug }
import ./numbers { below }
import ./places { have_places, on_places }
import ./terms { Term }

pub type Limit = at_most(Int) | at_least(Int)

// A sum is about one fuse, unless its entry is smudged. Then it has all that could have blown.
pub data Sum { fuses: List<Int>, terms: List<Term>, limit: Limit }

pub spec fn Sum.is_true_of(self, wiring: [Plug]) -> Bool {
  total = @terms.sum(term => wiring[term.stall].load)
  match @limit {
    :at_most(most) => total <= most
    :at_least(least) => total >= least
  }
}

pub fn Sum.counts(self, stall: Int) -> Bool { @terms.any(term => term.stall == stall) }

pub fn Sum.is_spent(self) -> Bool {
  match @limit {
    :at_most(most) => @terms.sum(term => term.most) <= most
    :at_least(least) => @terms.sum(term => term.least) >= least
  }
}

pub fn Sum.is_broken(self) -> Bool {
  match @limit {
    :at_most(most) => @terms.sum(term => term.least) > most
    :at_least(least) => @terms.sum(term => term.most) < least
  }
}

// Whether each term has its stall's least and most open loads.
pub spec fn Sum.shows(self, notes: [Options]) -> Bool {
  every term in @terms {
    0 <= term.stall < notes.size
      and term.least == (notes[term.stall].loads.min() else 0)
      and term.most == (notes[term.stall].loads.max() else 0)
  }
}

// A sum is spent just when every choice of open loads satisfies it, and broken just when none does.
pub proof fn spent_and_broken_are_exact(sum: Sum, notes: [Options]) {
  require sum.shows(notes) and has_answers(notes)
  claim sum.is_spent() == every wiring: List<Plug> {
    if allows(notes, wiring) { sum.is_true_of(wiring) }
  }

  claim sum.is_broken() == every wiring: List<Plug> {
    if allows(notes, wiring) { not sum.is_true_of(wiring) }
  }
}

// Returns all of an entry's sums, even those that are spent, in the order of their fuses.
pub fn sums_of(grid: Grid, notes: [Options], entry: Entry) -> List<Sum> {
  require entry.is_about(notes.size)
  claim every sum in result { sum.shows(notes) }

  // The harm: a sum that leads the player away from a wiring that could be the answer.
  claim every wiring: List<Plug> {
    if allows(notes, wiring) and entry.fits(grid, wiring) {
      every sum in result { sum.is_true_of(wiring) }
    }
  }

  placed = on_places(grid, notes, entry) else return []
  if entry.report == :smudged { return smudged_sums(grid, notes, entry.running) }
  List.filled_by(grid.cords.size, fuse => sum_for(grid, placed, entry, fuse))
}

fn sum_for(grid: Grid, placed: [Options], entry: Entry, fuse: Int) -> Sum {
  require entry.is_about(placed.size) and 0 <= fuse < grid.cords.size

  (blown, rating) = (entry.known_blown(), Int(grid.cords[fuse].rating))
  if blown.has(fuse) {
    stalls = entry.running.filter(stall => placed[stall].may_reach(grid, fuse, blown))
    Sum { fuses: [fuse], terms: terms_for(placed, stalls), limit: :at_least(rating + 1) }
  } else {
    stalls = entry.running.filter(stall => placed[stall].must_reach(grid, fuse, blown))
    Sum { fuses: [fuse], terms: terms_for(placed, stalls), limit: :at_most(rating) }
  }
}

// Some fuse was the first to blow, with nothing cut off beyond it.
fn smudged_sums(grid: Grid, notes: [Options], running: [Int]) -> List<Sum> {
  require every stall in running { 0 <= stall < notes.size }

  fuses = below(grid.cords.size)
    .filter(fuse => most_on(grid, fuse, notes, running, []) > grid.cords[fuse].rating)
  lowest = fuses.map(fuse => grid.cords[fuse].rating).min() else return []
  stalls = running.filter(stall => fuses.any(fuse => notes[stall].may_reach(grid, fuse, [])))
  [Sum { fuses, terms: terms_for(notes, stalls), limit: :at_least(Int(lowest) + 1) }]
}

fn terms_for(notes: [Options], stalls: [Int]) -> List<Term> {
  require every stall in stalls { 0 <= stall < notes.size }

  stalls.map(stall => {
    Term { stall, least: notes[stall].loads.min() else 0, most: notes[stall].loads.max() else 0 }
  })
}

// `entry` is a position in the diary.
pub data Line { entry: Int, sum: Sum }

// Returns the diary's live and broken sums, by time and then by fuse.
pub fn sheet_of(grid: Grid, notes: [Options], diary: [Entry]) -> List<Line> {
  require every entry in diary { entry.is_about(notes.size) }
  claim every line: Line {
    result.has(line)
      == (0 <= line.entry < diary.size
        and sums_of(grid, notes, diary[line.entry]).has(line.sum)
        and not line.sum.is_spent())
  }

  var lines = List<Line>()
  for at, entry in diary {
    for sum in sums_of(grid, notes, entry) {
      if not sum.is_spent() { lines.push(Line { entry: at, sum }) }
    }
  }

  lines
}
