// Lists of numbers.

// Returns the positions in a list of this size.
pub fn below(count: Size) -> List<Int> {
  claim result == range_list(0, count)

  List.filled_by(count, at => at)
}

expect below(3) == [0, 1, 2]

// Returns every choice of those positions, each in order.
pub fn subsets_below(count: Size) -> List<List<Int>> {
  below(1 << count).map(bits => below(count).filter(at => ((bits >> at) & 1) == 1))
}

expect subsets_below(2) == [[], [0], [1], [0, 1]]

pub spec fn is_rising(numbers: [Int]) -> Bool {
  every later in 0..numbers.size {
    every earlier in 0..later { numbers[earlier] < numbers[later] }
  }
}
