import ./helpers { Small, any_grid, any_running, any_wiring, forked_grid, wiring_of }
import ./numbers { below }

fn blown_by(plugs: [(Int, Amps)]) -> List<Int> {
  forked_grid().settle(wiring_of(plugs), below(plugs.size))
}

test "a fuse holds at its rating, and blows at one amp more" {
  expect blown_by([(2, 2), (2, 3)]).is_empty()
  expect blown_by([(2, 3), (2, 3)]) == [2]
}

test "a fuse carries the cords that are plugged into its own" {
  expect blown_by([(1, 3), (3, 4)]) == [1]
  expect blown_by([(2, 5), (3, 4), (0, 1)]) == [0]
}

test "a far fuse that blows spares the nearer ones" {
  // All 14 A would blow cords 0 and 1, but 5 A of it goes with the fuse on cord 3.
  expect blown_by([(3, 2), (3, 3), (1, 6), (0, 3)]) == [3]
}

test "a nearer fuse blows too if what's left is still too much" {
  expect blown_by([(3, 2), (3, 3), (1, 6), (0, 4)]) == [3, 0]
}

test "a stall that isn't running draws nothing" {
  wiring = wiring_of([(2, 5), (2, 5)])
  expect forked_grid().settle(wiring, [1]).is_empty()
  expect forked_grid().settle(wiring, []).is_empty()
}

test "a blown fuse cuts off its own cord and those beyond it" {
  expect below(4).filter(cord => forked_grid().is_cut_off(cord, [1])) == [1, 3]
}

test "cords that loop, or that need a second socket, aren't a grid" {
  first = Cord { parent: none, rating: 9 }
  expect Grid.of([first, Cord { parent: 1, rating: 5 }]) is none
  expect Grid.of([first, first]) is none
}

// A plain model, which works from the socket outward. It returns what a cord passes to its parent.
fn model_draw(grid: Grid, plugs: [Plug], cord: Int, edit blown: List<Int>) -> Int {
  var total = 0
  for plug in plugs {
    if plug.cord == cord { total += plug.load }
  }

  for child, other in grid.cords {
    if other.parent == cord { total += model_draw(grid, plugs, child, edit blown) }
  }

  if total <= grid.cords[cord].rating { return total }
  blown.push(cord)
  0
}

test "settling matches a plain model" (
  main_rating: Small,
  branches: [(Small, Small); 4],
  plugs: [(Small, Small); 8],
  bits: u8,
) {
  grid = any_grid(main_rating, branches)
  wiring = any_wiring(grid, plugs)
  running = any_running(~bits, wiring.size)
  var blown = List<Int>()
  _ = model_draw(grid, running.map(stall => wiring[stall]), 0, edit blown)
  expect grid.settle(wiring, running) == blown.sorted().reversed()
}
