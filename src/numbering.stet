// Gives each listed chapter the number that it's published under.
import ./failure { Failure }

pub type Number = Int where it >= 1

// A chapter's index here is its index in the schedule. Numbers may be left out.
pub type Numbering { pub readonly numbers: List<Number> }
  claim is_ascending(@numbers)

spec fn is_ascending(numbers: [Number]) -> Bool {
  every i in 0..numbers.size {
    every j in 0..i { numbers[j] < numbers[i] }
  }
}

pub fn Numbering.new(numbers: [Number]) -> Numbering {
  proved require is_ascending(numbers)
  claim result.numbers == numbers

  Numbering { numbers }
}

// Numbers the chapters from 1, in the order that they're listed.
pub fn Numbering.by_place(count: Size) -> Numbering {
  claim result.numbers.size == count and every i, number in result.numbers { number == i + 1 }

  Numbering.new(List.filled_by(count, index => index + 1))
}

// This is 0 if there are no chapters.
pub fn Numbering.highest(self) -> Int {
  claim every number in @numbers { number <= result }

  @numbers.last() else 0
}

// How many of the chapters have this number or a lower one. They're the first ones.
pub fn Numbering.count_up_to(self, limit: Int) -> Size {
  claim result <= @numbers.size
  claim every i, number in @numbers { (i < result) == (number <= limit) }

  @numbers.partition_point(number => number <= limit)
}

// Fails if the list skips a number just before this chapter, unless the service said that it has
// that one. `live_count` is how many chapters it has, or none if it didn't say.
pub fn Numbering.refuse_gap(self, index: Size, live_count: Size?) {
  require index < @numbers.size
  claim succeeds == @has_previous(index, live_count else 0)
  claim if fails Failure(failure) { not failure.may_be_published }

  last_listed: Int = if index > 0 { @numbers[index - 1] } else { 0 }
  last_known = max(last_listed, live_count else 0)
  if @numbers[index] - 1 <= last_known { return }

  why = if live_count is none { "the service didn't say that it has it" } else { "isn't published" }
  fail Failure { reason: "chapter {last_known + 1} isn't in the list, and {why}" }
}

// Whether the number before this chapter's is live or listed, if there is one.
spec fn Numbering.has_previous(self, index: Int, live_count: Int) -> Bool {
  0 <= index < @numbers.size
    and (@numbers[index] - 1 <= live_count or @numbers.any(other => other == @numbers[index] - 1))
}

// Readers miss nothing: if no chapter up to this one is refused, every lower number is live, or
// comes earlier in the list.
pub proof fn leaves_no_gap(numbering: Numbering, index: Size, live_count: Size) {
  require index < numbering.numbers.size
  require every i in 0..=index { numbering.has_previous(i, live_count) }
  claim every lower in 1..numbering.numbers[index] {
    lower <= live_count or any i in 0..index { numbering.numbers[i] == lower }
  }

  if index > 0 { leaves_no_gap(numbering, index - 1, live_count) }
}
