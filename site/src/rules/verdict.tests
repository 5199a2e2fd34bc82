import random
import ./grid { Plug }
import ./helpers { Drawn, drawn_case, small_puzzle }
import ./levels { Level, Number, Ticket }
import ./model
import ./setter { set_puzzle }

fn filled_in(plug: Plug) -> Options { Options { cords: [plug.cord], loads: [plug.load] } }

fn verdicts(notes: [Options]) -> List<Verdict> {
  List.filled_by(4, at => judge(small_puzzle(), notes, at))
}

test "blank notes decide nothing" {
  notes = small_puzzle().fair.blank_notes()
  expect verdicts(notes).all(verdict => verdict == :undecided)
  expect not is_solved(small_puzzle(), notes)
}

test "an entry fits once its own stalls are filled in, whatever the rest are" {
  var notes = small_puzzle().answer.map(filled_in)
  expect is_solved(small_puzzle(), notes)
  notes[3].loads = [3, 4]
  expect verdicts(notes) == [:undecided, :fits, :fits, :fits]
  expect not is_solved(small_puzzle(), notes)
}

test "a wrong load clashes with the entries that it would change" {
  var notes = small_puzzle().answer.map(filled_in)
  notes[1].loads = [3]
  shares: List<Share> = [
    Share { stall: 1, least: 3, most: 3 },
    Share { stall: 2, least: 1, most: 1 },
  ]
  expect verdicts(notes) == [:fits, :fits, :fits, :clashes(:too_little(1, 4), shares)]
  expect not is_solved(small_puzzle(), notes)
}

// Notes with a few choices left on each card, which usually include the true cord.
fn scribbled(puzzle: Puzzle, edit rng: random.Rng) -> List<Options> {
  var notes = puzzle.fair.blank_notes()
  for stall, plug in puzzle.answer {
    cord = if rng.below(8) == 0 { rng.below(puzzle.fair.grid.cords.size) } else { plug.cord }
    load = rng.between(1, puzzle.fair.max_load)
    notes[stall].cords.retain(other => other == cord or rng.below(2) == 0)
    notes[stall].loads.retain(other => other == load or rng.below(4) == 0)
  }

  notes
}

test "an entry has a cross just when it has no sums or a broken one, and the last is the reason" {
  set_time_limit(120s)
  puzzle = set_puzzle(Ticket { level: Level.all[each(0..5)], number: Number(each(1, 5)) })
  var rng = random.new(1), broken_count = 0
  for _ in 0..100 {
    notes = scribbled(puzzle, edit rng)
    for at, entry in puzzle.diary {
      sums = model.sums(puzzle.fair.grid, notes, entry)
      verdict = judge(puzzle, notes, at)
      if sums.last_where(sum => sum.is_broken) is some(sum) {
        totals = model.totals(notes, sum.stalls).sorted()
        :clashes(clash, shares) = verdict else panic("a broken sum has no cross")
        expect shares.map(share => share.stall) == sum.stalls
        if sum.is_floor {
          expect clash == :too_little(sum.fuses[0], totals[totals.size - 1])
        } else {
          expect clash == :too_much(sum.fuses[0], totals[0])
        }

        broken_count += 1
      } else if sums.is_empty() {
        clash = find_clash(puzzle.fair.grid, notes, entry) else panic("there's no other clash")
        expect verdict == :clashes(clash, []) and not clash.is_total()
      } else {
        expect verdict is not :clashes(_, _)
      }
    }
  }

  expect broken_count > 10
}

test "a meter's ends are those of a slow model" (drawn: Drawn) {
  (grid, notes, entry) = drawn_case(drawn)
  var cords = entry.running.map(stall => notes[stall].cords)
  if entry.report is :legible(outcome) {
    places = entry.running.map(stall => model.places(grid, notes, outcome, stall))
    if places.all(open => not open.is_empty()) { cords = places }
  }

  for fuse in 0..grid.cords.size {
    var totals: List<Int> = [0]
    for at, stall in entry.running {
      draws = cords[at].map(cord => model.draws_through(grid, cord, fuse, entry.known_blown()))
      var shares = if draws.has(true) { model.totals(notes, [stall]) } else { List<Int>() }
      if draws.has(false) { shares.push(0) }
      totals = totals.flat_map(total => shares.map(share => total + share))
    }

    reading = read_meter(grid, notes, entry, fuse)
    expect totals.min() == reading.least and totals.max() == reading.most
  }
}
