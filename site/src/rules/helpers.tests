// What the tests of the rules share.
import ./diary { Entry, Outcome, outcome_of }
import ./grid { Amps, Cord, Grid, Plug }
import ./notebook { Mark, Notebook }
import ./numbers { below }
import ./options { Choice, Options }
import ./puzzle { Fair, Puzzle }

// socket ─ 0 (9 A) ┬ 1 (6 A) ─ 3 (4 A)
//                  └ 2 (5 A)
pub fn forked_grid() -> Grid { grid_of([(none, 9), (0, 6), (0, 5), (1, 4)]) }

pub fn grid_of(cords: [(Int?, Amps)]) -> Grid {
  Grid.of(cords.map(((parent, rating)) => Cord { parent, rating })) else panic("it isn't a tree")
}

pub fn wiring_of(plugs: [(Int, Amps)]) -> List<Plug> {
  plugs.map(((cord, load)) => Plug { cord, load })
}

pub fn legible(running: List<Int>, blown: List<Int>, dark: List<Int>) -> Entry {
  Entry { running, report: :legible(Outcome { blown, dark }) }
}

// A 6 A cord in the socket, with a 4 A cord plugged into it, and four stalls that draw up to 4 A.
pub fn small_fair() -> Fair {
  Fair { grid: grid_of([(none, 6), (0, 4)]), stall_count: 4, max_load: 4 }
}

// This was solved by hand. Stalls 0, 1 and 2 are on cord 1 and draw 3, 4 and 1 A. Stall 3 is on
// cord 0 and draws 4 A.
pub fn small_diary() -> List<Entry> {
  [
    legible([0, 3], [0], [0, 3]),
    legible([0, 2], [], []),
    legible([0, 1], [1], [0, 1]),
    legible([1, 2], [1], [1, 2]),
  ]
}

pub fn small_puzzle() -> Puzzle {
  Puzzle.of(small_fair(), small_diary()) else panic("the diary leaves something open")
}

// Small ranges make totals land on their limits often.
pub type Small = Int where 1 <= it <= 5

// A tree of one cord more than there are `branches`, each of which picks a parent and a rating.
pub fn any_grid(main_rating: Small, branches: [(Small, Small)]) -> Grid {
  var cords: List<(Int?, Amps)> = [(none, main_rating + 4)]
  for (parent, rating) in branches { cords.push((parent % cords.size, rating + 2)) }
  grid_of(cords)
}

pub fn any_wiring(grid: Grid, plugs: [(Small, Small)]) -> List<Plug> {
  plugs.map(((cord, load)) => Plug { cord: cord % grid.cords.size, load })
}

// The stalls whose bits are set.
pub fn any_running(bits: u8, stall_count: Int) -> List<Int> {
  below(min(stall_count, 8)).filter(stall => ((bits >> stall) & 1) == 1)
}

// `cords` and `loads` have a bit for each choice that's open besides the guess.
pub data DrawnCard { truth: (Small, Small), guess: (Small, Small), cords: u8, loads: u8 }

pub data Drawn {
  main_rating: Small,
  branches: [(Small, Small); 4],
  cards: [DrawnCard; 4],
  resting: u8,
  is_smudged: Bool,
  keeps_true_cords: Bool,
}

// Returns any tree, any notes, and an entry that some wiring of that tree would give. Notes that
// keep the true cords open leave every stall a place, which few others do.
pub fn drawn_case(drawn: Drawn) -> (Grid, List<Options>, Entry) {
  grid = any_grid(drawn.main_rating, drawn.branches)
  truth = any_wiring(grid, drawn.cards.map(card => card.truth))
  guess = any_wiring(grid, drawn.cards.map(card => card.guess))
  notes = List.filled_by(truth.size, stall => {
    cord = if drawn.keeps_true_cords { truth[stall].cord } else { guess[stall].cord }
    cords = any_running(drawn.cards[stall].cords | (u8(1) << cord), grid.cords.size)
    loads = any_running(drawn.cards[stall].loads | (u8(1) << (guess[stall].load - 1)), 5)
    Options { cords, loads: loads.map(at => Amps(at + 1)) }
  })

  running = any_running(~drawn.resting, truth.size)
  outcome = outcome_of(grid, truth, running)
  is_smudged = drawn.is_smudged and not outcome.dark.is_empty()
  (grid, notes, Entry { running, report: if is_smudged { :smudged } else { :legible(outcome) } })
}

pub type Card = Int where 0 <= it < 4

// This goes a whole number of times around a card of 6 chips, or of 10.
pub type Chip = Int where 0 <= it < 30

// A pick or a crossing on a fair of four stalls. A card's chips are its cords and then its loads.
pub data Tap { is_pick: Bool, stall: Card, chip: Chip }

pub fn play(edit book: Notebook, fair: Fair, tap: Tap) {
  chips = fair.cords().map(cord => Choice.cord(cord)) + fair.loads().map(load => Choice.load(load))
  mark = Mark { stall: tap.stall, choice: chips[tap.chip % chips.size] }
  if tap.is_pick { book.toggle_pick(mark) } else { _ = book.toggle_cross(fair, mark) }
}

pub fn notebook_after(fair: Fair, taps: [Tap]) -> Notebook {
  var book = Notebook {}
  for tap in taps { play(edit book, fair, tap) }
  book
}
