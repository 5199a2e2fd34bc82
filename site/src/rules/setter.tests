import ./helpers { small_diary, small_fair, small_puzzle }
import ./levels { Number }

// Counts the wirings that fit by trying them all, with none of the solver's reasoning.
fn count_answers(puzzle: Puzzle, edit wiring: List<Plug>) -> Int {
  fair = puzzle.fair
  decided = puzzle.diary.filter(entry => entry.is_about(wiring.size))
  if not decided.all(entry => entry.fits(fair.grid, wiring)) { return 0 }
  if wiring.size == fair.stall_count { return 1 }

  var count = 0
  for cord in 0..fair.grid.cords.size {
    for load in 1..=fair.max_load {
      wiring.push(Plug { cord, load })
      count += count_answers(puzzle, edit wiring)
      wiring.pop()
    }
  }

  count
}

test "trying every wiring finds just one answer" {
  ticket = Ticket { level: each(Level.green, Level.market), number: Number(each(1..=5)) }
  var wiring = List<Plug>()
  expect count_answers(set_puzzle(ticket), edit wiring) == 1
}

test "each level's puzzles are as it describes them, and need every entry" {
  set_time_limit(120s)
  for level in Level.all {
    for number in [1, 2, levels.last_number] {
      made = set_puzzle(Ticket { level, number: Number(number) })
      expect made.fair.stall_count == level.stall_count and made.fair.max_load == level.max_load
      expect made.diary.any(entry => entry.report == :smudged) == level.is_rainy
      expect made.diary.size <= 16
      expect made.diary.all(entry => 2 <= entry.running.size <= 4)
      for at in 0..made.diary.size {
        expect Puzzle.of(made.fair, made.diary[..at] + made.diary[at + 1..]) is none
      }
    }
  }
}

test "the entries closest to a limit are tried first" {
  wiring = small_puzzle().answer
  var rng = random.new(1)
  ranked = ranked_entries(small_fair(), wiring, false, edit rng)
  expect ranked.map(entry => margin(small_fair().grid, wiring, entry.running))
    == [0, 0, 0, 0, 0, 0, 1, 2, 2, 2, 3]
}

test "most of a diary is right at a limit, and far more of it than chance would give" {
  set_time_limit(120s)
  var written = List<Int>(), possible = List<Int>()
  for number in 1..=10 {
    made = set_puzzle(Ticket { level: :harbor, number })
    written.extend(made.diary.map(entry => margin(made.fair.grid, made.answer, entry.running)))
    possible.extend(groups_of_stalls(7).map(group => margin(made.fair.grid, made.answer, group)))
  }

  expect written.count(amps => amps == 0) * 100 > written.size * 90
  expect possible.count(amps => amps == 0) * 100 < possible.size * 60
}

test "entries stop being added once everything is determined" {
  extra = helpers.legible([2, 3], [], [])
  entries = add_until_determined(small_fair(), small_diary() + [extra])
  expect Puzzle.of(small_fair(), entries) is not none and not entries.has(extra)
}

// Links and saved notes name a puzzle by its ticket, so a change here would spoil them.
test "a ticket always gives the same puzzle" {
  answers = Level.all.map(level => {
    set_puzzle(Ticket { level, number: 1 }).answer.map(plug => "{plug.cord}:{plug.load}").join(" ")
  })

  expect answers == [
    "0:3 1:4 0:2 1:3",
    "2:5 2:4 0:1 1:3 0:5",
    "0:2 3:5 2:2 3:1 0:3 2:5 1:3",
    "2:3 2:3 1:5 2:1 2:5 0:2",
    "4:6 2:4 2:1 4:5 3:3 0:1 1:6 3:4",
  ]
}
