import ./grid { Plug }
import ./helpers { small_puzzle }

fn filled_in(plug: Plug) -> Options { Options { cords: [plug.cord], loads: [plug.load] } }

fn verdicts(notes: [Options]) -> List<Verdict> {
  List.filled_by(4, at => judge(small_puzzle(), notes, at))
}

test "blank notes decide nothing" {
  notes = small_puzzle().fair.blank_notes()
  expect verdicts(notes).all(verdict => verdict == :undecided)
  expect not is_solved(small_puzzle(), notes)
}

test "an entry fits once its own stalls are filled in, whatever the rest are" {
  var notes = small_puzzle().answer.map(filled_in)
  expect is_solved(small_puzzle(), notes)
  notes[3].loads = [3, 4]
  expect verdicts(notes) == [:undecided, :fits, :fits, :fits]
  expect not is_solved(small_puzzle(), notes)
}

test "a wrong load clashes with the entries that it would change" {
  var notes = small_puzzle().answer.map(filled_in)
  notes[1].loads = [3]
  expect verdicts(notes) == [:fits, :fits, :fits, :clashes(:too_little(1, 4))]
  expect not is_solved(small_puzzle(), notes)
}
