test "a list may only leave out the chapters that are live" {
  numbering = Numbering.new([3, 4, 7])
  for index in 0..3 { numbering.refuse_gap(index, each(6, 7, 100)) }
  numbering.refuse_gap(0, 2)
  expect numbering.refuse_gap(0, 1) fails Failure {
    reason: "chapter 2 isn't in the list, and isn't published",
    ..,
  }

  expect numbering.refuse_gap(2, each(2, 4)) fails Failure {
    reason: "chapter 5 isn't in the list, and isn't published",
    ..,
  }
}

test "if the service didn't say what it has, a list may leave out nothing" {
  numbering = Numbering.new([1, 2, Int.max_value()])
  numbering.refuse_gap(each(0, 1), none)
  expect numbering.refuse_gap(2, none) fails Failure {
    reason: "chapter 3 isn't in the list, and the service didn't say that it has it",
    ..,
  }
}
