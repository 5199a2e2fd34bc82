import ./grid { Amps }
import ./helpers { Tap, play, small_fair }

fn draws(load: Amps) -> Mark { Mark { stall: 2, choice: :load(load) } }

fn loads_in(book: Notebook) -> List<Amps> { book.notes(small_fair())[2].loads }

test "a pick settles one question, and leaves the others alone" {
  var book = Notebook {}
  book.toggle_pick(draws(3))
  book.toggle_pick(draws(1))
  var expected = small_fair().blank_notes()
  expected[2].loads = [1]
  expect book.notes(small_fair()) == expected
}

test "taking a pick back shows the crossings that were under it" {
  var book = Notebook {}
  _ = book.toggle_cross(small_fair(), draws(4))
  book.toggle_pick(draws(3))
  book.toggle_pick(draws(3))
  expect loads_in(book) == [1, 2, 3]
}

test "a pick undoes a crossing of the same thing, and a crossing undoes a pick" {
  var book = Notebook {}
  _ = book.toggle_cross(small_fair(), draws(4))
  book.toggle_pick(draws(4))
  expect loads_in(book) == [4]
  _ = book.toggle_cross(small_fair(), draws(4))
  expect loads_in(book) == [1, 2, 3]
}

test "the last one left is the answer, and can't be crossed out" {
  var book = Notebook {}
  for load in [1, 2, 4] {
    expect not book.is_settled(small_fair(), draws(3))
    expect book.toggle_cross(small_fair(), draws(Amps(load)))
  }

  expect book.is_settled(small_fair(), draws(3))
  expect not book.toggle_cross(small_fair(), draws(3)) and loads_in(book) == [3]
}

test "no run of marks leaves a question without an answer" (taps: List<Tap>) {
  var book = Notebook {}
  for tap in taps {
    // With only two cards in play, a question soon runs short of answers.
    play(edit book, small_fair(), Tap { ..tap, stall: tap.stall % 2 })
    expect book.notes(small_fair()).all(left => left.cords.size > 0 and left.loads.size > 0)
  }
}
