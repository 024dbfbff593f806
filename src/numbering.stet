// Gives each listed chapter the number that it's published under.

pub type Number = Int where it >= 1

// A chapter's index here is its index in the schedule. Numbers may be left out.
pub type Numbering { pub readonly numbers: List<Number> }
  claim is_ascending(@numbers)

spec fn is_ascending(numbers: [Number]) -> Bool {
  every i in 0..numbers.size {
    every j in 0..i { numbers[j] < numbers[i] }
  }
}

pub fn Numbering.new(numbers: [Number]) -> Numbering {
  proved require is_ascending(numbers)
  claim result.numbers == numbers

  Numbering { numbers }
}

// Numbers the chapters from 1, in the order that they're listed.
pub fn Numbering.by_place(count: Size) -> Numbering {
  claim result.numbers.size == count and every i, number in result.numbers { number == i + 1 }

  Numbering.new(List.filled_by(count, index => index + 1))
}

// This is 0 if there are no chapters.
pub fn Numbering.highest(self) -> Int {
  claim every number in @numbers { number <= result }

  @numbers.last() else 0
}

// How many of the chapters have this number or a lower one. They're the first ones.
pub fn Numbering.count_up_to(self, limit: Int) -> Size {
  claim result <= @numbers.size
  claim every i, number in @numbers { (i < result) == (number <= limit) }

  @numbers.partition_point(number => number <= limit)
}
