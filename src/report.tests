import ./helpers { blank_draft }
import ./schedule { Effect }

const names: List<Text> = ["a.md", "b.md", "c.md", "d.md", "e.md"]

fn all_started() -> Schedule {
  var chapters = Schedule.new(names.size, names.size)
  for _ in names { _ = chapters.start_check() }
  chapters
}

fn first_run(chapters: Schedule) -> Outcome { Outcome { schedule: chapters, earlier_count: 0 } }

fn begin_upload(edit chapters: Schedule) {
  chapters.pass(chapters.due, blank_draft())
  _ = chapters.start_upload()
}

test "a whole book" {
  var chapters = all_started()
  for index in 0..5 {
    begin_upload(edit chapters)
    chapters.confirm_upload(if index > 0 { :added } else { :already_there })
  }

  expect text(names, first_run(chapters)) == """
    1. a.md: already published
    2. b.md: published
    3. c.md: published
    4. d.md: published
    5. e.md: published

    Published 5 of 5 chapters.

    """
}

test "a cutoff that moved twice, to an upload that's in doubt" {
  var chapters = all_started()
  chapters.cut_off(3, Failure { reason: "a typo", details: "line 1:\tteh\r\nline 9: adn\n" })
  chapters.cut_off(1, Failure { reason: "bad markup" })
  begin_upload(edit chapters)
  chapters.cut_off(0, Failure { reason: "no reply", may_be_published: true })

  expect text(names, first_run(chapters)) == """
    1. a.md: UNCONFIRMED: no reply
    2. b.md: FAILED: bad markup
    3. c.md: canceled
    4. d.md: FAILED: a typo
        line 1: teh
        line 9: adn
    5. e.md: canceled

    Published 0 of 5 chapters.
    The cutoff is chapter 1 (a.md).
    The cutoff moved back: it was chapter 4, then chapter 2, until chapter 1 failed too.
    The service may have published chapter 1. It's safe to run this again.

    """
}

test "revised chapters are counted, but not a correction that's in doubt" {
  var chapters = all_started()
  for effect in [Effect.revised, Effect.already_there, Effect.revised] {
    begin_upload(edit chapters)
    chapters.confirm_upload(effect)
  }

  begin_upload(edit chapters)
  chapters.cut_off(3, Failure { reason: "no reply", may_be_published: true, is_correction: true })

  expect text(names, Outcome { schedule: chapters, earlier_count: 4 }) == """
    1. a.md: revised
    2. b.md: already published
    3. c.md: revised
    4. d.md: UNCONFIRMED: no reply (an earlier run published this number)
    5. e.md: canceled

    Published 4 of 5 chapters.
    Revised 2 chapters.
    The cutoff is chapter 4 (d.md).
    The service may have revised chapter 4. It's safe to run this again.

    """
}

test "the number of revised chapters is in plain digits" {
  (size, words) = each((1, "1 chapter"), (1200, "1200 chapters"))
  var chapters = Schedule.new(size, 0)
  while chapters.start_check() is not none {
    begin_upload(edit chapters)
    chapters.confirm_upload(:revised)
  }

  expect text(List.filled(size, "a.md"), Outcome { schedule: chapters, earlier_count: size })
    .ends_with("\nPublished {size} of {words}.\nRevised {words}.\n")
}

test "other people's text can't add a line or control the terminal" {
  var chapters = Schedule.new(1, 0)
  _ = chapters.start_check()
  chapters.cut_off(0, Failure { reason: "a typo", details: "\u{1b}[2J\n1. a.md: published" })

  expect text(["a\n.md"], first_run(chapters)) == """
    1. a�.md: FAILED: a typo
        �[2J
        1. a.md: published

    Published 0 of 1 chapter.
    The cutoff is chapter 1 (a�.md).

    """
}
