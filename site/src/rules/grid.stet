// The tree of extension cords, and the rule by which its fuses blow.
//
// Cords and stalls are known by their positions. Cord 0 is the one in the socket, and every other
// cord comes after the one that it's plugged into.

pub type Amps = Int where 0 <= it <= 99

// `parent` is the cord that this one is plugged into, or none for the socket.
pub data Cord { parent: Int?, rating: Amps }

// Where a stall is plugged in, and what it draws while it's running.
pub data Plug { cord: Int, load: Amps }

pub type Grid { pub readonly cords: List<Cord> }
  claim every at, cord in @cords { is_in_order(at, cord) }

fn is_in_order(at: Int, cord: Cord) -> Bool {
  if cord.parent is some(parent) { 0 <= parent < at } else { at == 0 }
}

// Returns none unless the cords form one tree.
pub fn Grid.of(cords: List<Cord>) -> Grid? {
  for at, cord in cords {
    if not is_in_order(at, cord) { return none }
  }

  Grid { cords }
}

// Whether the way from `cord` back to the socket goes through `fuse`. A cord's own fuse is on it.
pub fn Grid.feeds(self, fuse: Int, cord: Int) -> Bool {
  claim result == is_upstream(@cords, fuse, cord)
  claim never panics
  claim terminates

  var at = cord
  while at > fuse {
    decreases max(at, -1) + 1

    at = @cords.get(at)?.parent else return false
  }

  at == fuse
}

spec fn is_upstream(cords: [Cord], fuse: Int, cord: Int) -> Bool {
  claim if result { fuse <= cord }
  decreases max(cord, 0)

  if cord == fuse { return true }
  parent = cords.get(cord)?.parent else return false
  0 <= parent < cord and is_upstream(cords, fuse, parent)
}

// Whether a stall on `cord` still draws through `fuse` when that fuse's turn comes. It doesn't if a
// fuse between them has blown already.
pub fn Grid.reaches(self, cord: Int, fuse: Int, blown: [Int]) -> Bool {
  @feeds(fuse, cord) and blown.all(other => other <= fuse or not @feeds(other, cord))
}

pub fn Grid.is_cut_off(self, cord: Int, blown: [Int]) -> Bool {
  blown.any(fuse => @feeds(fuse, cord))
}

// What a stall adds to the load on `fuse`.
pub fn Grid.share(self, plug: Plug, fuse: Int, blown: [Int]) -> Amps {
  if @reaches(plug.cord, fuse, blown) { plug.load } else { 0 }
}

// The load on `fuse` when its turn comes. `wiring` has a plug for each stall.
pub fn Grid.load_on(self, fuse: Int, wiring: [Plug], running: [Int], blown: [Int]) -> Int {
  require every stall in running { 0 <= stall < wiring.size }

  running.sum(stall => @share(wiring[stall], fuse, blown))
}

// Returns the fuses that blow when these stalls run, in the order that they go.
pub fn Grid.settle(self, wiring: [Plug], running: [Int]) -> List<Int> {
  require every stall in running { 0 <= stall < wiring.size }

  // A fuse blows just when its load exceeds its rating, not counting what farther fuses cut off.
  claim every fuse, cord in @cords {
    result.has(fuse) == (@load_on(fuse, wiring, running, result) > cord.rating)
  }

  claim every fuse in result { 0 <= fuse < @cords.size }
  claim is_farthest_first(result)

  var blown = List<Int>()
  for fuse, cord in reverse @cords {
    invariant every other in blown { fuse <= other < @cords.size }

    // The fuses that have had their turn are settled for good, since a nearer one can't affect
    // them.
    invariant every done in fuse..@cords.size {
      blown.has(done) == (@load_on(done, wiring, running, blown) > @cords[done].rating)
    }

    if @load_on(fuse, wiring, running, blown) > cord.rating {
      spec before = blown
      blown.push(fuse)
      prove every done in fuse..@cords.size {
        @load_on(done, wiring, running, blown) == @load_on(done, wiring, running, before)
      } by {
        same_beyond(self, done, wiring, running, blown, before)
      }
    }
  }

  blown
}

pub spec fn is_farthest_first(fuses: [Int]) -> Bool {
  every later in 0..fuses.size {
    every earlier in 0..later { fuses[earlier] > fuses[later] }
  }
}

// Whether these are just the fuses that are overloaded, given what the farther ones cut off.
pub spec fn keeps_the_rule(grid: Grid, wiring: [Plug], running: [Int], blown: [Int]) -> Bool {
  blown.all(fuse => 0 <= fuse < grid.cords.size) and every fuse, cord in grid.cords {
    blown.has(fuse) == (grid.load_on(fuse, wiring, running, blown) > cord.rating)
  }
}

// Fuses can settle in only one way, so a list that keeps the rule is the one that `settle` gives.
pub proof fn settles_one_way(grid: Grid, wiring: [Plug], running: [Int], blown: [Int]) {
  require every stall in running { 0 <= stall < wiring.size }
  require is_farthest_first(blown) and keeps_the_rule(grid, wiring, running, blown)
  claim grid.settle(wiring, running) == blown

  settled = grid.settle(wiring, running)
  agree_from(0, grid, wiring, running, settled, blown)
  prove every fuse in settled { blown.has(fuse) }
  prove every fuse in blown { settled.has(fuse) }

  // They have the same fuses, and both are in order.
  same_members_sorted(settled, blown, (a, b) => a > b)
}

// Two lists that keep the rule agree on the farthest fuse, and so on the next, and so on.
proof fn agree_from(fuse: Int, grid: Grid, wiring: [Plug], running: [Int], a: [Int], b: [Int]) {
  require every stall in running { 0 <= stall < wiring.size }
  require fuse >= 0
  require keeps_the_rule(grid, wiring, running, a) and keeps_the_rule(grid, wiring, running, b)
  claim every other in fuse..grid.cords.size { a.has(other) == b.has(other) }
  decreases max(grid.cords.size - fuse, 0)

  if fuse < grid.cords.size {
    agree_from(fuse + 1, grid, wiring, running, a, b)
    same_beyond(grid, fuse, wiring, running, a, b)
  }
}

// The load on a fuse depends only on which farther fuses have blown.
proof fn same_beyond(grid: Grid, fuse: Int, wiring: [Plug], running: [Int], a: [Int], b: [Int]) {
  require every stall in running { 0 <= stall < wiring.size }
  require every other in a { other <= fuse or b.has(other) }
  require every other in b { other <= fuse or a.has(other) }
  claim grid.load_on(fuse, wiring, running, a) == grid.load_on(fuse, wiring, running, b)
}

// What a stall draws through `fuse` once everything has settled.
spec fn lit_share(grid: Grid, plug: Plug, fuse: Int, blown: [Int]) -> Int {
  if grid.feeds(fuse, plug.cord) and not grid.is_cut_off(plug.cord, blown) { plug.load } else { 0 }
}

// The harm that fuses are there to prevent: the stalls that stay lit never overload any cord.
pub proof fn no_cord_is_left_overloaded(grid: Grid, wiring: [Plug], running: [Int], fuse: Int) {
  require every stall in running { 0 <= stall < wiring.size }
  require 0 <= fuse < grid.cords.size
  claim running.sum(stall => lit_share(grid, wiring[stall], fuse, grid.settle(wiring, running)))
    <= grid.cords[fuse].rating
}
