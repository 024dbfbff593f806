import ./draft { Effect }
import ./helpers { blank_draft }
import ./numbering { Numbering }
import ./schedule

const names: List<Text> = ["a.md", "b.md", "c.md", "d.md", "e.md"]

fn all_started() -> Schedule {
  var chapters = Schedule.new(names.size, names.size)
  for _ in names { _ = chapters.start_check() }
  chapters
}

fn later_run(chapters: Schedule, live_count: Size) -> Outcome {
  Outcome { schedule: chapters, numbering: Numbering.by_place(chapters.stages.size), live_count }
}

fn first_run(chapters: Schedule) -> Outcome { later_run(chapters, 0) }

fn begin_upload(edit chapters: Schedule) {
  chapters.pass(chapters.due, blank_draft())
  _ = chapters.start_upload()
}

test "a whole book" {
  var chapters = all_started()
  for index in 0..5 {
    begin_upload(edit chapters)
    chapters.confirm_upload(if index > 0 { :added } else { :already_there })
  }

  expect text(names, first_run(chapters)) == """
    1. a.md: already published
    2. b.md: published
    3. c.md: published
    4. d.md: published
    5. e.md: published

    Published 5 of 5 chapters.

    """
}

test "a cutoff that moved twice, to an upload that's in doubt" {
  var chapters = all_started()
  chapters.cut_off(3, Failure { reason: "a typo", details: "line 1:\tteh\r\nline 9: adn\n" })
  chapters.cut_off(1, Failure { reason: "bad markup" })
  begin_upload(edit chapters)
  chapters.cut_off(0, Failure { reason: "no reply", may_be_published: true })

  expect text(names, first_run(chapters)) == """
    1. a.md: UNCONFIRMED: no reply
    2. b.md: FAILED: bad markup
    3. c.md: canceled
    4. d.md: FAILED: a typo
        line 1: teh
        line 9: adn
    5. e.md: canceled

    Published 0 of 5 chapters.
    The cutoff is chapter 1 (a.md).
    The cutoff moved back: it was chapter 4, then chapter 2, until chapter 1 failed too.
    The service may have published chapter 1. It's safe to run this again.

    """
}

test "revised chapters are counted, but not a correction that's in doubt" {
  var chapters = all_started()
  for effect in [Effect.revised, Effect.already_there, Effect.revised] {
    begin_upload(edit chapters)
    chapters.confirm_upload(effect)
  }

  begin_upload(edit chapters)
  chapters.cut_off(3, Failure { reason: "no reply", may_be_published: true, is_correction: true })

  expect text(names, later_run(chapters, 4)) == """
    1. a.md: revised
    2. b.md: already published
    3. c.md: revised
    4. d.md: UNCONFIRMED: no reply (an earlier run published this number)
    5. e.md: canceled

    Published 4 of 5 chapters.
    Revised 2 chapters.
    The cutoff is chapter 4 (d.md).
    The service may have revised chapter 4. It's safe to run this again.

    """
}

test "the lines, the marks, the count and the cutoffs go by the chapters' numbers" {
  var chapters = all_started()
  chapters.cut_off(3, Failure { reason: "a typo" })
  begin_upload(edit chapters)
  chapters.confirm_upload(:already_there)
  begin_upload(edit chapters)
  chapters.cut_off(1, Failure { reason: "no reply", may_be_published: true, is_correction: true })

  numbering = Numbering.new([3, 7, 9, 10, 1200])
  expect text(names, Outcome { schedule: chapters, numbering, live_count: 9 }) == """
    3. a.md: already published
    7. b.md: UNCONFIRMED: no reply (an earlier run published this number)
    9. c.md: canceled (an earlier run published this number)
    10. d.md: FAILED: a typo
    1200. e.md: canceled

    Published 3 of 5 chapters.
    The cutoff is chapter 7 (b.md).
    The cutoff moved back: it was chapter 10, until chapter 7 failed too.
    The service may have revised chapter 7. It's safe to run this again.

    """
}

test "the number of revised chapters is in plain digits" {
  (size, words) = each((1, "1 chapter"), (1200, "1200 chapters"))
  var chapters = Schedule.new(size, 0)
  while chapters.start_check() is not none {
    begin_upload(edit chapters)
    chapters.confirm_upload(:revised)
  }

  expect text(List.filled(size, "a.md"), later_run(chapters, size))
    .ends_with("\nPublished {size} of {words}.\nRevised {words}.\n")
}

test "other people's text can't add a line or control the terminal" {
  var chapters = Schedule.new(1, 0)
  _ = chapters.start_check()
  chapters.cut_off(0, Failure { reason: "a typo", details: "\u{1b}[2J\n1. a.md: published" })

  expect text(["a\n.md"], first_run(chapters)) == """
    1. a�.md: FAILED: a typo
        �[2J
        1. a.md: published

    Published 0 of 1 chapter.
    The cutoff is chapter 1 (a�.md).

    """
}
