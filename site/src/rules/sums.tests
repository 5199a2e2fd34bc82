import ./helpers { Drawn, drawn_case, forked_grid, legible, small_diary, small_fair }
import ./model

fn sums_with(entry: Entry, options: [(List<Int>, List<Amps>)]) -> List<Sum> {
  sums_of(forked_grid(), options.map(((cords, loads)) => Options { cords, loads }), entry)
}

fn outline(sum: Sum) -> (List<Int>, List<Int>, Limit) {
  (sum.fuses, sum.terms.map(term => term.stall), sum.limit)
}

test "a fuse that held counts the stalls sure to be on it, and one that blew all that may be" {
  // The first stall went dark, so it's on 1 or 3. The second is on 2, and the third on 0 or 2.
  sums = sums_with(legible([0, 1, 2], [1], [0]), [([0, 1, 3], [7]), ([1, 2], [2]), ([0, 2], [2])])
  expect sums.map(outline) == [
    ([0], [1, 2], :at_most(9)),
    ([1], [0], :at_least(7)),
    ([2], [1], :at_most(5)),
    ([3], [], :at_most(4)),
  ]
}

test "a sum with no stalls comes to 0" {
  sums = sums_with(legible([0, 1], [3, 2], [0, 1]), [([3], [4]), ([3], [4])])
  expect sums.filter(sum => sum.terms.is_empty()).map(sum => (sum.is_spent(), sum.is_broken()))
    == [(true, false), (true, false), (false, true)]
}

test "a smudged entry leaves out a stall that's behind no fuse that could blow" {
  entry = Entry { running: [0, 1, 2], report: :smudged }
  expect sums_with(entry, [([3], [1, 3]), ([1, 3], [1, 2]), ([2], [1, 4])]).map(outline)
    == [([3], [0, 1], :at_least(5))]
  expect sums_with(entry, [([3], [1, 3]), ([1], [1, 2]), ([2], [1, 4])]).is_empty()
}

test "the sheet leaves out what's spent, and keeps what's broken" {
  var notes = small_fair().blank_notes()
  notes[0].loads = [4]
  notes[2].loads = [3]
  lines = sheet_of(small_fair().grid, notes, small_diary())
  expect lines.map(line => (line.entry, line.sum.is_broken()))
    == [(0, false), (1, true), (3, false)]
}

test "an entry's sums are those of a slow model" (drawn: Drawn) {
  (grid, notes, entry) = drawn_case(drawn)
  told = sums_of(grid, notes, entry).map(sum => model.Sum {
    fuses: sum.fuses,
    stalls: sum.terms.map(term => term.stall),
    is_floor: sum.limit is :at_least(_),
    limit: match sum.limit {
      :at_most(amps) | :at_least(amps) => amps
    },
    is_spent: sum.is_spent(),
    is_broken: sum.is_broken(),
  })

  expect told == model.sums(grid, notes, entry)
}
