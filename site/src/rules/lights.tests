import ./helpers { Drawn, Tap, drawn_case, forked_grid, legible, notebook_after }
import ./model

fn on(stall: Int, cord: Int) -> Mark { Mark { stall, choice: :cord(cord) } }

fn forked_fair() -> Fair { Fair { grid: forked_grid(), stall_count: 3, max_load: 4 } }

// Fuse 1 blew, and cord 3 is behind it. Stall 0 went dark, stall 1 stayed lit, and stall 2 was off.
fn one_blew() -> Entry { legible([0, 1], [1], [0]) }

fn crossings_in(entry: Entry) -> List<Mark> { crossings(forked_fair(), Notebook {}, entry) }

test "a dark stall loses the cords behind no blown fuse, and a lit one those behind any" {
  expect crossings_in(one_blew()) == [on(0, 0), on(0, 2), on(1, 1), on(1, 3)]
  expect crossings_in(legible([0, 2], [3, 2], [2])) == [on(0, 2), on(0, 3), on(2, 0), on(2, 1)]
}

test "there's nothing to do if all held, if all went dark at the socket, or if it's smudged" {
  expect crossings_in(legible([0, 1], [], [])).is_empty()
  expect crossings_in(legible([0, 1], [0], [0, 1])).is_empty()
  expect crossings_in(Entry { running: [0, 1], report: :smudged }).is_empty()
}

test "a pick that agrees stays, one that disagrees is taken back, and nothing is crossed twice" {
  book = Notebook { picked: [on(0, 3), on(1, 1), on(2, 0)], crossed: [on(0, 2)] }
  expect with_crossings(forked_fair(), book, one_blew())
    == Notebook { picked: [on(0, 3), on(2, 0)], crossed: [on(0, 2), on(0, 0), on(1, 1), on(1, 3)] }
}

test "a card whose agreeing cords are all crossed out is left alone, and the others aren't" {
  book = Notebook { picked: [on(0, 2)], crossed: [on(0, 1), on(0, 3)] }
  expect with_crossings(forked_fair(), book, one_blew())
    == Notebook { picked: book.picked, crossed: book.crossed + [on(1, 1), on(1, 3)] }
}

// Does the chore a tap at a time, going by the slow model's places.
fn by_hand(fair: Fair, take book: Notebook, entry: Entry) -> Notebook {
  :legible(outcome) = entry.report else return book
  for stall in entry.running {
    agreeing = model.places(fair.grid, fair.blank_notes(), outcome, stall)
    if agreeing.all(cord => book.crossed.has(on(stall, cord))) { continue }
    for cord in fair.cords() {
      if agreeing.has(cord) or book.crossed.has(on(stall, cord)) { continue }
      expect book.toggle_cross(fair, on(stall, cord))
    }
  }

  book
}

test "it does just what crossing out by hand would" (drawn: Drawn, taps: List<Tap>) {
  (grid, _, entry) = drawn_case(drawn)
  fair = Fair { grid, stall_count: 4, max_load: 5 }
  book = notebook_after(fair, taps)
  after = with_crossings(fair, book, entry)
  expect after == by_hand(fair, book, entry)
  expect crossings(fair, book, entry).size == after.crossed.size - book.crossed.size
  expect crossings(fair, after, entry).is_empty()
}
