// What the diary says about one moment of the evening.
import ./grid { Grid, Plug }

// The fuses that blew, farthest first, and the running stalls that went dark with them.
pub data Outcome { blown: List<Int> = [], dark: List<Int> = [] }

// All that can be read of a smudged entry is that something went dark.
pub type Report = legible(Outcome) | smudged

pub data Entry { running: List<Int>, report: Report }

pub fn Entry.is_about(self, stall_count: Int) -> Bool {
  @running.all(stall => 0 <= stall < stall_count)
}

pub fn Entry.known_blown(self) -> [Int] {
  if @report is :legible(outcome) { outcome.blown } else { [] }
}

pub type Light = off | lit | dark | unknown

pub fn Entry.light_of(self, stall: Int) -> Light {
  if not @running.has(stall) { return :off }
  :legible(outcome) = @report else return :unknown
  if outcome.dark.has(stall) { :dark } else { :lit }
}

pub type Fate = held | blew | unknown

pub fn Entry.fate_of(self, fuse: Int) -> Fate {
  :legible(outcome) = @report else return :unknown
  if outcome.blown.has(fuse) { :blew } else { :held }
}

pub fn outcome_of(grid: Grid, wiring: [Plug], running: [Int]) -> Outcome {
  require every stall in running { 0 <= stall < wiring.size }
  claim result.blown == grid.settle(wiring, running)

  // A stall goes dark just when it's running and a fuse between it and the socket has blown.
  claim every stall, plug in wiring {
    result.dark.has(stall) == (running.has(stall) and grid.is_cut_off(plug.cord, result.blown))
  }

  blown = grid.settle(wiring, running)
  Outcome { dark: running.filter(stall => grid.is_cut_off(wiring[stall].cord, blown)), blown }
}

// No fuse blows unseen: something goes dark just when a fuse has blown.
pub proof fn a_blown_fuse_shows(grid: Grid, wiring: [Plug], running: [Int]) {
  require every stall in running { 0 <= stall < wiring.size }
  claim outcome_of(grid, wiring, running).dark.is_empty() == grid.settle(wiring, running).is_empty()

  blown = grid.settle(wiring, running)
  dark = outcome_of(grid, wiring, running).dark
  if blown.first() is some(fuse) and dark.is_empty() {
    prove blown.has(fuse)

    // With nothing dark, that fuse carried nothing, and so it can't have blown.
    sum_le(running, stall => grid.share(wiring[stall], fuse, blown), _ => 0)
  }
}

// Whether a fair that was wired this way would have done what the entry says.
pub fn Entry.fits(self, grid: Grid, wiring: [Plug]) -> Bool {
  if not @is_about(wiring.size) { return false }
  outcome = outcome_of(grid, wiring, @running)
  match @report {
    :legible(written) => outcome == written
    :smudged => not outcome.dark.is_empty()
  }
}

// How close a moment came to going the other way. It's 0 if some fuse held at exactly its rating,
// or blew by a single amp.
pub fn margin(grid: Grid, wiring: [Plug], running: [Int]) -> Int {
  blown = grid.settle(wiring, running)
  var closest = Int.max_value()
  for fuse, cord in grid.cords {
    spare = cord.rating - grid.load_on(fuse, wiring, running, blown)
    closest = min(closest, if spare >= 0 { spare } else { -spare - 1 })
  }

  closest
}
