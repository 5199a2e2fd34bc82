import ./helpers { forked_grid, legible }

fn places_in(entry: Entry, cords: [List<Int>]) -> List<List<Int>>? {
  notes = cords.map(open => Options { cords: open, loads: [1] })
  on_places(forked_grid(), notes, entry)?.map(options => options.cords)
}

test "a dark stall is kept behind a blown fuse, a lit one clear of them, and one that's off is left" {
  every_cord: List<Int> = [0, 1, 2, 3]
  blank = List.filled(3, every_cord)
  expect places_in(legible([0, 1], [1], [0]), blank) == some([[1, 3], [0, 2], [0, 1, 2, 3]])
  expect places_in(legible([0, 1], [3, 2], [0]), blank) == some([[2, 3], [0, 1], [0, 1, 2, 3]])
  expect places_in(Entry { running: [0, 1], report: :smudged }, blank) == some(blank)
}

test "a place has to be open on the stall's card" {
  entry = legible([0, 1], [1], [0])
  expect places_in(entry, [[0, 3], [1, 2]]) == some([[3], [2]])
  expect places_in(entry, [[0, 2], [1, 2]]) is none
  expect places_in(entry, [[0, 3], [1, 3]]) is none
}
