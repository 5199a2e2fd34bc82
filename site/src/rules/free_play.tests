import ./helpers { legible, small_puzzle }
import ./levels { Level, Ticket }
import ./setter { set_puzzle }

test "with everything on, the far fuse blows and saves the last stall" {
  expect try_out(small_puzzle(), [0, 1, 2, 3]) == legible([0, 1, 2, 3], [1], [0, 1, 2])
}

test "no three of the small fair's stalls can run at once" {
  running = brightest(small_puzzle())
  expect running.size == 2 and try_out(small_puzzle(), running) == legible(running, [], [])
}

test "on every level, any more stalls than the brightest would put something out" {
  puzzle = set_puzzle(Ticket { level: Level.all[each(0..5)], number: 1 })
  most = brightest(puzzle).size
  for running in subsets_below(puzzle.answer.size).filter(running => running.size > most) {
    expect not try_out(puzzle, running).known_blown().is_empty()
  }
}
