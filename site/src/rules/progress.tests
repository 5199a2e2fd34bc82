import ./notebook { Mark }

test "a ticket's code reads back" (ticket: Ticket) {
  expect Ticket.from_code(ticket.code()) == ticket
}

test "a code that names no puzzle is refused" {
  code = each("", "green", "green-", "green-0", "green-10000", "green--1", "moon-1", "green-1x")
  expect Ticket.from_code(code) is none
}

test "the next puzzle skips those that are solved, and wraps around" {
  saved = Progress { solved: ["green-1", "green-3", "rain-2", "green-9999"] }
  expect [0, 2, 9998].map(after => saved.next_unsolved(:green, after).number) == [2, 4, 2]
  expect Level.all.map(level => saved.solved_count(level)) == [3, 0, 0, 1, 0]
}

test "a puzzle that's solved twice counts once" {
  var saved = Progress {}
  for is_solved in [true, false, true, false] {
    expect saved.write(Ticket { level: :rain, number: 4 }, Notebook {}, Notebook {}, is_solved)
  }

  expect saved.solved == ["rain-4"]
}

test "notes are kept if the store has just those marks, whatever else it has" {
  marked = Notebook { picked: [Mark { stall: 0, choice: :cord(1) }] }
  var (mine, stored) = (Progress { latest: "green-1" }, Progress { solved: ["rain-2"] })
  stored.notebooks["rain-2"] = marked
  mine.notebooks["green-1"] = Notebook {}
  expect mine.is_kept_in(stored)
  mine.notebooks["green-1"] = marked
  expect not mine.is_kept_in(stored)
  stored.notebooks["green-1"] = marked
  expect mine.is_kept_in(stored)
  expect not Progress { ..mine, solved: ["green-1"] }.is_kept_in(stored)

  // An erasure has to be saved too.
  mine.notebooks["green-1"] = Notebook {}
  expect not mine.is_kept_in(stored)
}
