// Makes up a fair, and writes its diary. Nothing here has to be trusted, since `Puzzle.of` has the
// last word on whether a diary will do.
import random { Rng }
import ./diary { Entry, margin, outcome_of }
import ./grid { Amps, Cord, Grid, Plug }
import ./levels { Level, Ticket }
import ./numbers { below, subsets_below }
import ./options { only_wiring }
import ./puzzle { Fair, Puzzle }
import ./solver

// A person has to add these up in their head.
const most_running = 4

// The diary is shown as one page.
const most_entries = 16

pub fn set_puzzle(ticket: Ticket) -> Puzzle {
  var rng = random.stream(ticket.number, Int(ticket.level))

  // Most fairs can't be deduced from any diary, so it takes a few dozen to find one that can.
  loop {
    fair = draft_fair(ticket.level, edit rng)
    wiring = draft_wiring(fair, edit rng)
    if not is_lively(fair, wiring) { continue }
    candidates = ranked_entries(fair, wiring, ticket.level.is_rainy, edit rng)
    if Puzzle.of(fair, candidates) is none { continue }

    var entries = without_spares(fair, add_until_determined(fair, candidates))
    if entries.size > most_entries { continue }
    if ticket.level.is_rainy and entries.count(entry => entry.report == :smudged) < 2 { continue }
    rng.shuffle(edit entries)
    if Puzzle.of(fair, entries) is some(puzzle) { return puzzle }
  }
}

// No stall can blow a fuse by itself, and each fuse is stronger than those beyond it.
fn draft_fair(level: Level, edit rng: Rng) -> Fair {
  parents = rng.choice(level.shapes()) else panic("a level has no shapes")
  var cords: List<Cord> = [Cord { parent: none, rating: 0 }]
  for parent in parents { cords.push(Cord { parent, rating: 0 }) }
  for at in reverse 0..cords.size {
    strongest_beyond = cords.filter(cord => cord.parent == at).map(cord => cord.rating).max()
    least = if strongest_beyond is some(rating) { rating + 1 } else { level.max_load }
    cords[at].rating = Amps(least + rng.below(3))
  }

  grid = Grid.of(cords) else panic("a level's shape isn't a tree")
  Fair { grid, stall_count: level.stall_count, max_load: level.max_load }
}

fn draft_wiring(fair: Fair, edit rng: Rng) -> List<Plug> {
  List.filled_by(fair.stall_count, _ => {
    Plug { cord: rng.below(fair.grid.cords.size), load: Amps(rng.between(1, fair.max_load)) }
  })
}

// Whether the loads vary, and every cord has a stall of its own and enough beyond it to blow.
fn is_lively(fair: Fair, wiring: [Plug]) -> Bool {
  if Set.of(wiring.map(plug => plug.load)).size < fair.max_load - 1 { return false }
  fair.cords().all(cord => {
    wiring.any(plug => plug.cord == cord)
      and fair.grid.load_on(cord, wiring, below(wiring.size), []) > fair.grid.cords[cord].rating
  })
}

// Every entry that the diary could have, with those closest to a limit first. Among those that are
// as close, smudged ones come first if it's raining, and then those with fewer stalls.
fn ranked_entries(fair: Fair, wiring: [Plug], is_rainy: Bool, edit rng: Rng) -> List<Entry> {
  var entries = List<Entry>()
  for running in groups_of_stalls(fair.stall_count) {
    outcome = outcome_of(fair.grid, wiring, running)
    if is_rainy and not outcome.dark.is_empty() {
      entries.push(Entry { running, report: :smudged })
    }

    entries.push(Entry { running, report: :legible(outcome) })
  }

  rng.shuffle(edit entries)
  entries.sorted_by(entry => {
    (margin(fair.grid, wiring, entry.running), entry.report != :smudged, entry.running.size)
  })
}

fn groups_of_stalls(stall_count: Size) -> List<List<Int>> {
  subsets_below(stall_count).filter(group => 2 <= group.size <= most_running)
}

// Keeps adding the first candidate that tells the solver something, until it knows everything.
fn add_until_determined(fair: Fair, candidates: [Entry]) -> List<Entry> {
  var entries = List<Entry>(), notes = fair.blank_notes()
  while only_wiring(notes) is none {
    entry = candidates.first_where(entry => solver.narrow(fair.grid, edit notes, entry)) else break
    entries.push(entry)
    solver.deduce(fair.grid, edit notes, entries)
  }

  entries
}

// Later entries often make an earlier one needless. Those go, so that every line is worth reading.
fn without_spares(fair: Fair, take entries: List<Entry>) -> List<Entry> {
  for at in reverse 0..entries.size {
    spare = entries.remove(at)
    if Puzzle.of(fair, entries) is none { entries.insert(at, spare) }
  }

  entries
}
