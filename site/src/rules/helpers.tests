// What the tests of the rules share.
import ./grid { Amps, Cord, Grid, Plug }
import ./numbers { below }

// socket ─ 0 (9 A) ┬ 1 (6 A) ─ 3 (4 A)
//                  └ 2 (5 A)
pub fn forked_grid() -> Grid { grid_of([(none, 9), (0, 6), (0, 5), (1, 4)]) }

pub fn grid_of(cords: [(Int?, Amps)]) -> Grid {
  Grid.of(cords.map(((parent, rating)) => Cord { parent, rating })) else panic("it isn't a tree")
}

pub fn wiring_of(plugs: [(Int, Amps)]) -> List<Plug> {
  plugs.map(((cord, load)) => Plug { cord, load })
}

// Small ranges make totals land on their limits often.
pub type Small = Int where 1 <= it <= 5

// A tree of one cord more than there are `branches`, each of which picks a parent and a rating.
pub fn any_grid(main_rating: Small, branches: [(Small, Small)]) -> Grid {
  var cords: List<(Int?, Amps)> = [(none, main_rating + 4)]
  for (parent, rating) in branches { cords.push((parent % cords.size, rating + 2)) }
  grid_of(cords)
}

pub fn any_wiring(grid: Grid, plugs: [(Small, Small)]) -> List<Plug> {
  plugs.map(((cord, load)) => Plug { cord: cord % grid.cords.size, load })
}

// The stalls whose bits are set.
pub fn any_running(bits: u8, stall_count: Int) -> List<Int> {
  below(min(stall_count, 8)).filter(stall => ((bits >> stall) & 1) == 1)
}
