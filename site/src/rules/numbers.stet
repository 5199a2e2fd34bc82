// Lists of numbers.

// Returns the positions in a list of this size.
pub fn below(count: Size) -> List<Int> {
  claim result == range_list(0, count)

  List.filled_by(count, at => at)
}

expect below(3) == [0, 1, 2]
