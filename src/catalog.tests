fn catalog_of(texts: [Str]) -> Catalog {
  Catalog.new(
    texts.map(text => codec.hex(sha256.sha256(text))),
    List.filled_by(texts.size, index => index + 1),
  )
}

// The verdict on the first chapter that's compared with a book of these texts.
fn verdict_in(texts: [Str], number: Number, text: Str, is_named: Bool) -> Verdict {
  var catalog = catalog_of(texts)
  catalog.compare(number, text, is_named).verdict
}

test "a text that's live under several numbers is unchanged at each, and misplaced elsewhere" {
  texts: [Str] = ["one", "", "three", ""]
  is_named = each(false, true)
  expect verdict_in(texts, each(2, 4), "", is_named) is :needs(:skip)
  expect verdict_in(texts, each(1, 3), "", is_named).action() fails Failure {
    reason: "its text is published as chapter 2",
    ..,
  }
}

test "if the list leaves nothing out, a new number is added whatever its text" {
  is_named = each(false, true)
  expect verdict_in(["one"], 2, each("one", "two"), is_named) is :needs(:add)
  expect verdict_in([], 1, "one", is_named) is :needs(:add)
}

test "the number of a misplaced text has no separator" {
  texts = List.filled_by(1200, index => "{index + 1}")
  expect verdict_in(texts.map(text => text[..]), 1, "1200", is_named: false)
    .action() fails Failure { reason: "its text is published as chapter 1200", .. }
}

test "a live chapter depends on the correction of the number that its text moves from" {
  var catalog = catalog_of(["one", "two"])
  expect not catalog.compare(1, "new", is_named: true).depends_on_correction

  (number, text): (Number, Str) = each((2, "one"), (2, "two"), (2, "other"), (3, "one"))
  comparison = catalog.compare(number, text, is_named: each(false, true))
  expect comparison.depends_on_correction == (number == 2 and text == "one")
}
