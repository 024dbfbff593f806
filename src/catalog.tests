fn catalog_of(texts: [Str]) -> Catalog {
  Catalog.new(
    texts.map(text => codec.hex(sha256.sha256(text))),
    List.filled_by(texts.size, index => index + 1),
  )
}

test "a text that's live under several numbers is unchanged at each, and misplaced elsewhere" {
  catalog = catalog_of(["one", "", "three", ""])
  is_named = each(false, true)
  expect catalog.action_for(each(2, 4), "", is_named) is :skip
  expect catalog.action_for(each(1, 3), "", is_named) fails Refusal {
    reason: "its text is published as chapter 2",
  }
}

test "if the list leaves nothing out, a new number is added whatever its text" {
  is_named = each(false, true)
  expect catalog_of(["one"]).action_for(2, each("one", "two"), is_named) is :add
  expect catalog_of([]).action_for(1, "one", is_named) is :add
}

test "the number of a misplaced text has no separator" {
  texts = List.filled_by(1200, index => "{index + 1}")
  expect catalog_of(texts.map(text => text[..]))
    .action_for(1, "1200", is_named: false) fails Refusal {
      reason: "its text is published as chapter 1200",
    }
}
