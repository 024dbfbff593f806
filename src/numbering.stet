// Gives each listed chapter the number that it's published under.
import cli
import ./failure { Failure }

pub type Number = Int where it >= 1

// A chapter's index here is its index in the schedule. Numbers may be left out.
pub type Numbering { pub readonly numbers: List<Number> }
  claim is_ascending(@numbers)

spec fn is_ascending(numbers: [Number]) -> Bool {
  every i in 0..numbers.size {
    every j in 0..i { numbers[j] < numbers[i] }
  }
}

pub fn Numbering.new(numbers: [Number]) -> Numbering {
  proved require is_ascending(numbers)
  claim result.numbers == numbers

  Numbering { numbers }
}

// Numbers the chapters from 1, in the order that they're listed.
pub fn Numbering.by_place(count: Size) -> Numbering {
  claim result.numbers.size == count and every i, number in result.numbers { number == i + 1 }

  Numbering.new(List.filled_by(count, index => index + 1))
}

pub type NameError =
  | no_number(name: Text)
  | out_of_range(name: Text)  // Its number is 0, or is too large for an Int.
  | repeated(number: Number, one: Text, other: Text)

// Numbers the chapters by their names, and returns their files in that order too.
pub fn by_name(files: [cli.File]) -> (List<cli.File>, Numbering) {
  // No file is lost or added, and each has the number in its name.
  claim if succeeds {
    is_permutation(result.0, files) and is_named_for(result.0, result.1.numbers)
  }

  // A list is refused just for a name with no usable number, or for two names with the same one.
  claim succeeds == has_own_numbers(files)
  claim if fails NameError(error) {
    match error {
      :no_number(name) | :out_of_range(name) => number_in(name) is none
        and any file in files { file.text() == name }
      :repeated(number, one, other) => number_in(one) == number
        and number_in(other) == number
        and files.count(file => number_in(file.text()) == number) >= 2
    }
  }

  // A name with no usable number comes first, so it's reported before any that are repeated.
  var sorted = copy files
  sorted.sort_by_int(file => read_number(file.text()) catch _ { 0 })

  var numbers = List<Number>()
  for index, file in sorted {
    number = read_number(file.text())
    if numbers.last() == number {
      fail NameError.repeated(number, sorted[index - 1].text(), file.text())
    }

    numbers.push(number)
  }

  (sorted, Numbering.new(numbers))
}

pub spec fn is_named_for(files: [cli.File], numbers: [Number]) -> Bool {
  files.size == numbers.size and every i, file in files { number_in(file.text()) == numbers[i] }
}

spec fn has_own_numbers(files: [cli.File]) -> Bool {
  every file in files {
    number_in(file.text()) is some(number)
      and files.count(other => number_in(other.text()) == number) == 1
  }
}

// The order of the list makes no difference to whether it's refused.
pub proof fn refusal_ignores_order(one: [cli.File], other: [cli.File]) {
  require is_permutation(one, other)
  claim has_own_numbers(one) == has_own_numbers(other)
}

// Nor to what's delivered, since there's only one way to number the same files as `by_name` does.
pub proof fn delivery_ignores_order(
  one: [cli.File],
  one_numbering: Numbering,
  other: [cli.File],
  other_numbering: Numbering,
) {
  require is_permutation(one, other)
  require is_named_for(one, one_numbering.numbers), is_named_for(other, other_numbering.numbers)
  claim identical(one, other) and one_numbering == other_numbering

  permutation_sorted(
    one,
    other,
    (a, b) => (number_in(a.text()) else 0) < (number_in(b.text()) else 0),
  )
}

fn read_number(name: Str) -> Number {
  claim if succeeds { number_in(name) == result } else { number_in(name) is none }
  claim if fails NameError(error) {
    error == if digits_in(name).is_empty() { :no_number(name) } else { :out_of_range(name) }
  }

  digits = digits_in(name)
  if digits.is_empty() { fail NameError.no_number(name) }

  number = digits.parse_digits(10) else fail NameError.out_of_range(name)
  Number.of(number) else fail NameError.out_of_range(name)
}

// This is none if the name has no number, or that's 0 or too large for an Int.
pub spec fn number_in(name: Str) -> Int? {
  match digits_in(name).parse_digits(10) {
    none | some(0) => none
    some(number) => number
  }
}

const digit = ascii_set("0123456789")

// The first run of digits after the last slash, which is empty if there's none.
fn digits_in(name: [u8]) -> [u8] {
  claim result.is_empty() == every i, _ in name { not is_own_digit(name, i) }
  claim every first in 0..name.size {
    every end in first + 1..=name.size {
      if is_first_run(name, first, end) { result == name[first..end] }
    }
  }

  base = if name.find_last('/') is some(slash) { name[slash + 1..] } else { name }
  start = base.find_in(digit) else base.size
  base[start..base.skip(start, digit)]
}

// Whether there's a digit here that isn't part of a folder's name.
spec fn is_own_digit(name: [u8], at: Int) -> Bool {
  0 <= at < name.size and name[at] is '0'..='9' and every i in at..name.size { name[i] != '/' }
}

spec fn is_first_run(name: [u8], first: Int, end: Int) -> Bool {
  (every i in 0..first { not is_own_digit(name, i) })
    and (every i in first..end { is_own_digit(name, i) })
    and not is_own_digit(name, end)
}

// This is 0 if there are no chapters.
pub fn Numbering.highest(self) -> Int {
  claim every number in @numbers { number <= result }

  @numbers.last() else 0
}

// How many of the chapters have this number or a lower one. They're the first ones.
pub fn Numbering.count_up_to(self, limit: Int) -> Size {
  claim result <= @numbers.size
  claim every i, number in @numbers { (i < result) == (number <= limit) }

  @numbers.partition_point(number => number <= limit)
}

// Fails if the list skips a number just before this chapter, unless the service said that it has
// that one. `live_count` is how many chapters it has, or none if it didn't say.
pub fn Numbering.refuse_gap(self, index: Size, live_count: Size?) {
  require index < @numbers.size
  claim succeeds == @has_previous(index, live_count else 0)
  claim if fails Failure(failure) { not failure.may_be_published }

  last_listed: Int = if index > 0 { @numbers[index - 1] } else { 0 }
  last_known = max(last_listed, live_count else 0)
  if @numbers[index] - 1 <= last_known { return }

  why = if live_count is none { "the service didn't say that it has it" } else { "isn't published" }
  fail Failure { reason: "chapter {last_known + 1} isn't in the list, and {why}" }
}

// Whether the number before this chapter's is live or listed, if there is one.
spec fn Numbering.has_previous(self, index: Int, live_count: Int) -> Bool {
  0 <= index < @numbers.size
    and (@numbers[index] - 1 <= live_count or @numbers.any(other => other == @numbers[index] - 1))
}

// Readers miss nothing: if no chapter up to this one is refused, every lower number is live, or
// comes earlier in the list.
pub proof fn leaves_no_gap(numbering: Numbering, index: Size, live_count: Size) {
  require index < numbering.numbers.size
  require every i in 0..=index { numbering.has_previous(i, live_count) }
  claim every lower in 1..numbering.numbers[index] {
    lower <= live_count or any i in 0..index { numbering.numbers[i] == lower }
  }

  if index > 0 { leaves_no_gap(numbering, index - 1, live_count) }
}
