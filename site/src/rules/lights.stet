// Crossing out the cords that one entry's lights rule out. Only the proofs here see the answer.
import ./diary { Entry }
import ./notebook { Mark, Notebook, are_rivals }
import ./options { allows }
import ./places { suits_light }
import ./puzzle { Fair, Puzzle }

// The crossings that the lights call for, and that aren't in the notebook yet.
pub fn crossings(fair: Fair, book: Notebook, entry: Entry) -> List<Mark> {
  claim every mark: Mark { result.has(mark) == is_due(fair, book, entry, mark) }

  // None is listed twice, so their number is how many cords are newly crossed out.
  claim are_distinct(result)

  var marks = List<Mark>()
  for stall in 0..fair.stall_count {
    invariant every mark: Mark {
      marks.has(mark) == (mark.stall < stall and is_due(fair, book, entry, mark))
    }

    marks.append(crossings_on(fair, book, entry, stall))
  }

  marks
}

fn crossings_on(fair: Fair, book: Notebook, entry: Entry, stall: Int) -> List<Mark> {
  proved require 0 <= stall < fair.stall_count
  claim every mark: Mark {
    result.has(mark) == (mark.stall == stall and is_due(fair, book, entry, mark))
  }

  claim are_distinct(result)

  // A card has to keep a cord. If none agrees, sparing just one would settle the stall on it.
  agreeing = fair.cords().filter(cord => suits_light(fair.grid, entry, stall, cord))
  if agreeing.all(cord => book.crossed.has(Mark { stall, choice: :cord(cord) })) { return [] }

  var marks = List<Mark>()
  for cord in 0..fair.grid.cords.size {
    invariant every mark: Mark {
      marks.has(mark)
        == (mark.stall == stall
          and mark.choice is :cord(done)
          and done < cord
          and is_due(fair, book, entry, mark))
    }

    mark = Mark { stall, choice: :cord(cord) }
    if not book.crossed.has(mark) and not agreeing.has(cord) { marks.push(mark) }
  }

  marks
}

// Returns the notebook with those crossings made. Like any crossing, each takes back a pick of the
// same cord.
pub fn with_crossings(fair: Fair, book: Notebook, entry: Entry) -> Notebook {
  claim every mark: Mark {
    result.crossed.has(mark) == (book.crossed.has(mark) or is_due(fair, book, entry, mark))
  }

  claim every mark: Mark {
    result.picked.has(mark) == (book.picked.has(mark) and not is_due(fair, book, entry, mark))
  }

  // The button is disabled just when a press would change nothing.
  claim (result == book) == crossings(fair, book, entry).is_empty()

  // The harm: a card with no cord left on it, or no load.
  claim every question: Mark {
    if book.can_answer(fair, question) { result.can_answer(fair, question) }
  } by {
    if book.can_answer(fair, question) { leaves_an_answer(fair, book, entry, result, question) }
  }

  marks = crossings(fair, book, entry)
  Notebook {
    picked: book.picked.filter(pick => not marks.has(pick)),
    crossed: book.crossed + marks,
  }
}

// Whether this is a cord that disagrees with its stall's light and isn't crossed out, on a card
// where one that agrees isn't crossed out either.
spec fn is_due(fair: Fair, book: Notebook, entry: Entry, mark: Mark) -> Bool {
  :cord(cord) = mark.choice else return false
  0 <= mark.stall < fair.stall_count
    and is_uncrossed(fair, book, mark.stall, cord)
    and disagrees(fair, entry, mark.stall, cord)
    and any other: Int {
      is_uncrossed(fair, book, mark.stall, other) and not disagrees(fair, entry, mark.stall, other)
    }
}

spec fn are_distinct(marks: [Mark]) -> Bool {
  every later in 0..marks.size {
    every earlier in 0..later { marks[earlier] != marks[later] }
  }
}

spec fn is_uncrossed(fair: Fair, book: Notebook, stall: Int, cord: Int) -> Bool {
  fair.offers(:cord(cord)) and not book.crossed.has(Mark { stall, choice: :cord(cord) })
}

spec fn disagrees(fair: Fair, entry: Entry, stall: Int, cord: Int) -> Bool {
  is_behind = fair.grid.is_cut_off(cord, entry.known_blown())
  entry.light_of(stall) == if is_behind { :lit } else { :dark }
}

// The harm: a press that crosses out the truth. It doesn't, whatever mistakes the notebook has.
pub proof fn keeps_the_truth(puzzle: Puzzle, book: Notebook, at: Int) {
  require 0 <= at < puzzle.diary.size

  spec after = with_crossings(puzzle.fair, book, puzzle.diary[at])
  claim every stall, plug in puzzle.answer {
    truth = Mark { stall, choice: :cord(plug.cord) }
    after.crossed.has(truth) == book.crossed.has(truth)
  }

  claim if allows(book.notes(puzzle.fair), puzzle.answer) {
    allows(after.notes(puzzle.fair), puzzle.answer)
  }
}

pub proof fn one_press_is_enough(fair: Fair, book: Notebook, entry: Entry) {
  spec after = with_crossings(fair, book, entry)
  claim crossings(fair, after, entry).is_empty()

  if crossings(fair, after, entry).first() is some(mark) { prove is_due(fair, after, entry, mark) }
}

// An open answer stays open unless it's crossed out. Then any pick on its question goes with it,
// which opens a cord that agrees with the light.
proof fn leaves_an_answer(
  fair: Fair,
  book: Notebook,
  entry: Entry,
  after: Notebook,
  question: Mark,
) {
  require book.can_answer(fair, question)
  require every mark in after.crossed { book.crossed.has(mark) or is_due(fair, book, entry, mark) }
  require every mark in after.picked {
    book.picked.has(mark) and not is_due(fair, book, entry, mark)
  }

  claim after.can_answer(fair, question)

  prove every answer: Mark {
    if are_rivals(answer, question) and fair.offers(answer.choice) and book.is_open(answer) {
      after.can_answer(fair, question)
    }
  } by {
    if are_rivals(answer, question) and fair.offers(answer.choice) and book.is_open(answer) {
      if is_due(fair, book, entry, answer) {
        prove every cord: Int {
          if is_uncrossed(fair, book, answer.stall, cord)
              and not disagrees(fair, entry, answer.stall, cord) {
            after.is_open(Mark { stall: answer.stall, choice: :cord(cord) })
          }
        }
      } else {
        prove after.is_open(answer)
      }
    }
  }
}
