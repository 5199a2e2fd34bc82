import ./grid { Amps }
import ./helpers { Small, any_grid, any_running, any_wiring, forked_grid, legible }

fn clash_with(entry: Entry, options: [(List<Int>, List<Amps>)]) -> Clash? {
  find_clash(forked_grid(), options.map(((cords, loads)) => Options { cords, loads }), entry)
}

test "a stall that stayed lit isn't behind a blown fuse, and one that went dark is" {
  entry = legible([0, 1, 2], [1], [0, 1])
  expect clash_with(entry, [([1], [4]), ([3], [4]), ([1, 3], [1])]) == some(:stayed_lit(2, [1]))
  expect clash_with(entry, [([1], [4]), ([0, 2], [4]), ([2], [1])]) == some(:went_dark(1, [1]))
  expect clash_with(entry, [([1], [4]), ([2, 3], [4]), ([1, 2], [1])]) is none
}

test "a fuse that held can't have been sure to carry more than its rating" {
  entry = legible([0, 1], [], [])

  // Whichever of its two cords the second stall is on, it draws through fuse 1.
  expect clash_with(entry, [([1], [4, 5]), ([1, 3], [3, 4])]) == some(:too_much(1, 7))
  expect clash_with(entry, [([1], [4, 5]), ([1, 3], [2, 4])]) is none
  expect clash_with(entry, [([1], [4, 5]), ([1, 2], [3, 4])]) is none
}

test "a fuse that blew must have been able to carry more than its rating" {
  entry = legible([0, 1], [2], [0, 1])
  expect clash_with(entry, [([2], [1, 2]), ([0, 2], [2, 3])]) == some(:too_little(2, 5))
  expect clash_with(entry, [([2], [1, 2]), ([0, 2], [2, 4])]) is none
}

test "what a farther fuse cut off doesn't count against a nearer one" {
  entry = legible([0, 1, 2], [3], [0, 1])
  expect clash_with(entry, [([3], [4]), ([3], [4]), ([1], [6])]) is none
}

test "a total takes the entry's fuses as given, even where the notes would blow another first" {
  // On either of its cords, the first stall would blow that cord's fuse and spare fuse 0.
  expect clash_with(legible([0, 1], [], []), [([2, 3], [6]), ([0], [4])]) == some(:too_much(0, 10))
}

test "a smudged entry needs some fuse that could have blown" {
  entry = Entry { running: [0, 1], report: :smudged }
  expect clash_with(entry, [([2], [3]), ([1, 2], [1, 2])]) == some(:nothing_blows)
  expect clash_with(entry, [([2], [3]), ([1, 2], [1, 3])]) is none
}

test "notes that leave one wiring open clash with just the entries that it doesn't fit" (
  main_rating: Small,
  branches: [(Small, Small); 3],
  truth: [(Small, Small); 5],
  change: (Small, Small, Small),
  bits: u8,
  is_smudged: Bool,
) {
  grid = any_grid(main_rating, branches)
  running = any_running(~bits, 5)
  outcome = diary.outcome_of(grid, any_wiring(grid, truth), running)
  entry = Entry { running, report: if is_smudged { :smudged } else { :legible(outcome) } }

  var guess = any_wiring(grid, truth)
  guess[change.0 - 1] = any_wiring(grid, [(change.1, change.2)])[0]
  notes = guess.map(plug => Options { cords: [plug.cord], loads: [plug.load] })
  expect (find_clash(grid, notes, entry) is none) == entry.fits(grid, guess)
}
