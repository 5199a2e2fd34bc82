import ./helpers { legible, small_diary, small_fair, small_puzzle, wiring_of }

test "the answer is worked out from the diary alone" {
  expect small_puzzle().answer == wiring_of([(1, 3), (1, 4), (1, 1), (0, 4)])
}

test "a diary that leaves something open isn't a puzzle" {
  var entries = small_diary()
  entries.remove(each(0..4))
  expect Puzzle.of(small_fair(), entries) is none
  expect Puzzle.of(small_fair(), []) is none
}

test "nor is one that contradicts itself, or that names a stall which isn't there" {
  expect Puzzle.of(small_fair(), small_diary() + [legible([1, 2], [], [])]) is none
  expect Puzzle.of(small_fair(), small_diary() + [legible([0, 4], [], [])]) is none
}
