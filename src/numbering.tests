test "a name's number is its first run of digits after the last slash" {
  expect read_number(
    each(
      "ch7.md",
      "007.md",
      "part2/07-the-39-steps.md",
      "7",
      "/1/2/-7.5",
      "é٣7",
      "{"0".repeat(40)}7",
    )
  ) == 7
  expect read_number("book2-ch7.md") == 2 and read_number("ch1_000.md") == 1
  expect read_number("9223372036854775807.md") == Int.max_value()
}

test "a name may have no number that a chapter can have" {
  expect read_number(each("", "epilogue.md", "2/notes.md", "ch2/", "٣.md")) fails :no_number(_)
  expect read_number(
    each("ch00.md", "0-1.md", "9223372036854775808", "18446744073709551617")
  ) fails :out_of_range(_)
}

test "a list may only leave out the chapters that are live" {
  numbering = Numbering.new([3, 4, 7])
  for index in 0..3 { numbering.refuse_gap(index, each(6, 7, 100)) }
  numbering.refuse_gap(0, 2)
  expect numbering.refuse_gap(0, 1) fails Failure {
    reason: "chapter 2 isn't in the list, and isn't published",
    ..,
  }

  expect numbering.refuse_gap(2, each(2, 4)) fails Failure {
    reason: "chapter 5 isn't in the list, and isn't published",
    ..,
  }
}

test "if the service didn't say what it has, a list may leave out nothing" {
  numbering = Numbering.new([1, 2, Int.max_value()])
  numbering.refuse_gap(each(0, 1), none)
  expect numbering.refuse_gap(2, none) fails Failure {
    reason: "chapter 3 isn't in the list, and the service didn't say that it has it",
    ..,
  }
}
