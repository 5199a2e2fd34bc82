// A slow model of an entry's sums, written from their description. It calls none of the rules.
import ./diary { Entry, Outcome }
import ./grid { Grid }
import ./options { Options }

pub data Sum {
  fuses: List<Int>,
  stalls: List<Int>,
  is_floor: Bool,
  limit: Int,
  is_spent: Bool,
  is_broken: Bool,
}

// The fuses that a cord is behind, farthest first.
fn way_home(grid: Grid, cord: Int) -> List<Int> {
  parent = grid.cords[cord].parent else return [cord]
  [cord] + way_home(grid, parent)
}

pub fn draws_through(grid: Grid, cord: Int, fuse: Int, blown: [Int]) -> Bool {
  for other in way_home(grid, cord) {
    if other == fuse { return true }
    if blown.has(other) { return false }
  }

  false
}

pub fn places(grid: Grid, notes: [Options], outcome: Outcome, stall: Int) -> List<Int> {
  notes[stall].cords.filter(cord => {
    way_home(grid, cord).any(fuse => outcome.blown.has(fuse)) == outcome.dark.has(stall)
  })
}

// What these stalls come to, for each choice of their open loads.
pub fn totals(notes: [Options], stalls: [Int]) -> List<Int> {
  var found: List<Int> = [0]
  for stall in stalls {
    found = found.flat_map(total => notes[stall].loads.map(load => total + load))
  }

  found
}

fn sum(notes: [Options], fuses: [Int], stalls: [Int], is_floor: Bool, limit: Int) -> Sum {
  met = totals(notes, stalls).map(total => if is_floor { total >= limit } else { total <= limit })
  Sum { fuses, stalls, is_floor, limit, is_spent: not met.has(false), is_broken: not met.has(true) }
}

pub fn sums(grid: Grid, notes: [Options], entry: Entry) -> List<Sum> {
  :legible(outcome) = entry.report else return smudged_sums(grid, notes, entry.running)
  if entry.running.any(stall => places(grid, notes, outcome, stall).is_empty()) { return [] }
  List.filled_by(grid.cords.size, fuse => {
    blew = outcome.blown.has(fuse)
    stalls = entry.running.filter(stall => {
      draws = places(grid, notes, outcome, stall)
        .map(cord => draws_through(grid, cord, fuse, outcome.blown))
      if blew { draws.has(true) } else { not draws.has(false) }
    })

    sum(notes, [fuse], stalls, blew, Int(grid.cords[fuse].rating) + if blew { 1 } else { 0 })
  })
}

fn smudged_sums(grid: Grid, notes: [Options], running: [Int]) -> List<Sum> {
  var fuses = List<Int>(), stalls = Set<Int>(), lowest = Int.max_value()
  for fuse, cord in grid.cords {
    behind = running.filter(stall => notes[stall].cords.any(open => way_home(grid, open).has(fuse)))
    if not totals(notes, behind).any(total => total > cord.rating) { continue }
    fuses.push(fuse)
    lowest = min(lowest, Int(cord.rating))
    for stall in behind { stalls.add(stall) }
  }

  if fuses.is_empty() { return [] }
  [sum(notes, fuses, running.filter(stall => stalls.has(stall)), true, lowest + 1)]
}
