// The chapters that one --revise names, by their numbers. Both ends are included.
pub data Span { first: Int, last: Int } where 1 <= first <= last

pub Span is Shown {
  fn text(self) -> Text { "{@first}-{@last}" }
}

pub Span is FromText {
  misfit = "has to be a chapter's number, or a forward range such as 2-5"

  fn read(text: Str) -> Span? {
    (before, after) = text.cut('-')
    first = try before.parse_digits(10)
    last = try (after else before).parse_digits(10)
    if 1 <= first <= last { Span { first, last } } else { none }
  }
}

expect Span.read("2") == Span { first: 2, last: 2 } and Span.read("02-2") == Span.read("2")
expect Span.read("9-10") == Span { first: 9, last: 10 }
