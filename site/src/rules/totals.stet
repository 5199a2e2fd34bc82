// The least and the most that a fuse could have carried, going by some notes.
import ./grid { Grid, Plug }
import ./options { Options, allows, are_filled_in, are_within, has_answers }

pub fn least_on(grid: Grid, fuse: Int, notes: [Options], running: [Int], blown: [Int]) -> Int {
  require every stall in running { 0 <= stall < notes.size }

  running.sum(stall => notes[stall].least_share(grid, fuse, blown))
}

pub fn most_on(grid: Grid, fuse: Int, notes: [Options], running: [Int], blown: [Int]) -> Int {
  require every stall in running { 0 <= stall < notes.size }

  running.sum(stall => notes[stall].most_share(grid, fuse, blown))
}

// Whichever wiring is the true one, its load on a fuse is between the two totals.
pub proof fn totals_are_bounds(
  grid: Grid,
  fuse: Int,
  notes: [Options],
  wiring: [Plug],
  running: [Int],
  blown: [Int],
) {
  require every stall in running { 0 <= stall < notes.size }
  require allows(notes, wiring)
  claim least_on(grid, fuse, notes, running, blown) <= grid.load_on(fuse, wiring, running, blown)
  claim grid.load_on(fuse, wiring, running, blown) <= most_on(grid, fuse, notes, running, blown)

  // Each bound holds stall by stall, and so it holds of the sums.
  sum_le(
    running,
    stall => notes[stall].least_share(grid, fuse, blown),
    stall => grid.share(wiring[stall], fuse, blown),
  )
  sum_le(
    running,
    stall => grid.share(wiring[stall], fuse, blown),
    stall => notes[stall].most_share(grid, fuse, blown),
  )
}

// Neither total could be any closer, since some wiring that the notes allow comes to each.
pub proof fn totals_are_reached(
  grid: Grid,
  fuse: Int,
  notes: [Options],
  running: [Int],
  blown: [Int],
) {
  require has_answers(notes) and every stall in running { 0 <= stall < notes.size }
  claim any wiring: List<Plug> {
    allows(notes, wiring)
      and grid.load_on(fuse, wiring, running, blown) == least_on(grid, fuse, notes, running, blown)
  }

  claim any wiring: List<Plug> {
    allows(notes, wiring)
      and grid.load_on(fuse, wiring, running, blown) == most_on(grid, fuse, notes, running, blown)
  }

  light = notes.map(options => lightest_plug(options, grid, fuse, blown))
  prove allows(notes, light)
  prove grid.load_on(fuse, light, running, blown) == least_on(grid, fuse, notes, running, blown)
  heavy = notes.map(options => heaviest_plug(options, grid, fuse, blown))
  prove allows(notes, heavy)
  prove grid.load_on(fuse, heavy, running, blown) == most_on(grid, fuse, notes, running, blown)
}

// A stall's plug in the wiring that loads `fuse` least. Only `totals_are_reached` uses it.
fn lightest_plug(options: Options, grid: Grid, fuse: Int, blown: [Int]) -> Plug {
  claim if options.cords.size > 0 and options.loads.size > 0 {
    options.cords.has(result.cord)
      and options.loads.has(result.load)
      and grid.share(result, fuse, blown) == options.least_share(grid, fuse, blown)
  }

  away = options.cords.first_where(cord => not grid.reaches(cord, fuse, blown))
  Plug { cord: away else options.cords.first() else 0, load: options.loads.min() else 0 }
}

// Its plug in the wiring that loads `fuse` most, for the same proof.
fn heaviest_plug(options: Options, grid: Grid, fuse: Int, blown: [Int]) -> Plug {
  claim if options.cords.size > 0 and options.loads.size > 0 {
    options.cords.has(result.cord)
      and options.loads.has(result.load)
      and grid.share(result, fuse, blown) == options.most_share(grid, fuse, blown)
  }

  through = options.cords.first_where(cord => grid.reaches(cord, fuse, blown))
  Plug { cord: through else options.cords.first() else 0, load: options.loads.max() else 0 }
}

// Opening more options can only move the two totals apart.
pub proof fn totals_widen(
  grid: Grid,
  fuse: Int,
  notes: [Options],
  wider: [Options],
  running: [Int],
  blown: [Int],
) {
  require every stall in running { 0 <= stall < notes.size }
  require has_answers(notes) and are_within(notes, wider)
  claim least_on(grid, fuse, wider, running, blown) <= least_on(grid, fuse, notes, running, blown)
  claim most_on(grid, fuse, notes, running, blown) <= most_on(grid, fuse, wider, running, blown)

  sum_le(
    running,
    stall => wider[stall].least_share(grid, fuse, blown),
    stall => notes[stall].least_share(grid, fuse, blown),
  )
  sum_le(
    running,
    stall => notes[stall].most_share(grid, fuse, blown),
    stall => wider[stall].most_share(grid, fuse, blown),
  )
}

// Once the running stalls are filled in, both totals are the load itself.
pub proof fn totals_are_exact(
  grid: Grid,
  fuse: Int,
  notes: [Options],
  wiring: [Plug],
  running: [Int],
  blown: [Int],
) {
  require allows(notes, wiring) and are_filled_in(notes, running)
  claim least_on(grid, fuse, notes, running, blown) == grid.load_on(fuse, wiring, running, blown)
  claim most_on(grid, fuse, notes, running, blown) == grid.load_on(fuse, wiring, running, blown)
}
