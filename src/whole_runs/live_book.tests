// Keeping a live book up to date: unchanged chapters, changed ones and corrections.
import io
import json
import shlex
import tasks
import server/scenarios { Peers, remove_file, run_command, start_command, wait, write_file }
import ./harness {
  LiveCount, Position, Small, Wording, checked_files, expect_nothing_done, five_chapters,
  grep_command, live_book, live_command, live_texts, mark, script_grep, with_book, write_chapter,
}
import ./press { Press, hash_of, set_uploads, tag_of }

with scenarios
with Peers = Press {}

test "unchanged chapters aren't uploaded, and are only checked with --recheck" {
  with_book(live_book("# Two"), () => {
    rechecks = each(false, true)
    run = run_command("{live_command} {if rechecks { "--recheck" } else { "" }}")
    expect checked_files() == if rechecks { ["1.md", "2.md", "3.md", "4.md"] } else { ["4.md"] }
    expect Peers.conditions == [(4, none)]
    expect run.exit_code == 0 and Peers.chapters == live_texts + ["# Four"]
    expect run.stdout == """
      1. 1.md: already published
      2. 2.md: already published
      3. 3.md: already published
      4. 4.md: published

      Published 4 of 4 chapters.

      """
  })
}

test "an unchanged chapter can fail --recheck, which cancels the later ones" {
  with_book(live_book("Two"), () => {
    Peers.chapters[1] = "Two"
    run = run_command("{live_command} --recheck")
    expect run.exit_code == 1 and Peers.uploads == 0
    expect run.stdout == """
      1. 1.md: already published
      2. 2.md: FAILED: the check `grep -q ^#` exited with code 1 {mark}
      3. 3.md: canceled {mark}
      4. 4.md: canceled

      Published 3 of 4 chapters.
      The cutoff is chapter 2 (2.md).

      """
  })
}

test "a changed chapter is neither checked nor uploaded, and cuts the book off" {
  with_book(live_book("# Two!"), () => {
    run = run_command(
      "{live_command} {each("", "--recheck", "--revise 3", "--revise 1 --revise 3-4")}"
    )
    expect run.exit_code == 1 and Peers.uploads == 0 and not checked_files().has("2.md")
    expect run.stdout == """
      1. 1.md: already published
      2. 2.md: FAILED: it differs from the published text, and --revise doesn't name it {mark}
      3. 3.md: canceled {mark}
      4. 4.md: canceled

      Published 3 of 4 chapters.
      The cutoff is chapter 2 (2.md).

      """
  })
}

test "a list that leaves a chapter out fails where the next is misplaced" {
  with_book(live_book("# Two"), () => {
    run = run_command("{grep_command} 1.md 3.md {each("", "--revise 2")}")
    expect run.exit_code == 1 and Peers.uploads == 0 and Exec.calls.is_empty()
    expect run.stdout == """
      1. 1.md: already published
      2. 3.md: FAILED: its text is published as chapter 3 {mark}

      Published 2 of 2 chapters.
      The cutoff is chapter 2 (3.md).

      """
  })
}

test "a live chapter that can't be read isn't skipped" {
  with_book(live_book("# Two"), () => {
    remove_file("2.md")
    run = run_command(live_command)
    expect run.exit_code == 1 and Peers.uploads == 0
    expect run.stdout.contains("2.md: FAILED: it can't be read: no such file or folder {mark}\n")
  })
}

test "the file of an unchanged chapter isn't published under a new number, but a copy is" {
  with_book(live_book("# Two"), () => {
    write_chapter("5.md", "# Five")
    script_grep("4.md", 10s)
    process = start_command("{live_command} 5.md --jobs 1")
    wait(5s)
    is_moved = each(false, true)
    if is_moved { io.rename("1.md", "5.md") } else { write_file("5.md", "# One") }

    code = process.wait_for_exit(1m)
    if is_moved {
      expect code == 1 and Peers.chapters == live_texts + ["# Four"]
      expect process.stdout().contains("5. 5.md: FAILED: it's the same file as chapter 1\n")
    } else {
      expect code == 0 and Peers.chapters == live_texts + ["# Four", "# One"]
    }
  })
}

const revised_texts: List<Text> = ["# One", "# Two!", "# Three", "# Four"]

const revised_report = """
  1. 1.md: already published
  2. 2.md: revised
  3. 3.md: already published
  4. 4.md: published

  Published 4 of 4 chapters.
  Revised 1 chapter.

  """

test "a correction is checked and replaces its chapter, and the same command then does nothing" {
  with_book(live_book("# Two!"), () => {
    line = "{live_command} {each("--revise 2", "--revise 1-4 --revise 2", "--revise 1-2", "--revise 2-3")}"
    run = run_command(line)
    expect run.exit_code == 0 and run.stdout == revised_report and Peers.chapters == revised_texts

    again = run_command(line)
    expect again.exit_code == 0
    expect again.stdout == """
      1. 1.md: already published
      2. 2.md: already published
      3. 3.md: already published
      4. 4.md: already published

      Published 4 of 4 chapters.

      """
    expect checked_files() == ["2.md", "4.md"]
    expect Peers.conditions == [(2, tag_of("# Two")), (4, none)]
  })
}

test "a correction that fails its check replaces nothing" {
  with_book(live_book("Two!"), () => {
    run = run_command("{live_command} --revise 2")
    expect run.exit_code == 1 and Peers.uploads == 0
    expect run.stdout == """
      1. 1.md: already published
      2. 2.md: FAILED: the check `grep -q ^#` exited with code 1 {mark}
      3. 3.md: canceled {mark}
      4. 4.md: canceled

      Published 3 of 4 chapters.
      The cutoff is chapter 2 (2.md).

      """
  })
}

test "a correction whose reply is lost is sent again, with the same condition" {
  with_book(live_book("# Two!"), () => {
    Peers.next_statuses = [0]
    run = run_command("{live_command} --revise 2")
    expect run.exit_code == 0 and run.stdout == revised_report and Peers.chapters == revised_texts
    expect Peers.conditions == [(2, tag_of("# Two")), (2, tag_of("# Two")), (4, none)]
  })
}

test "a correction that's never confirmed may have been revised" {
  with_book(live_book("# Two!"), () => {
    Peers.next_statuses = [0]
    run = run_command("{live_command} --revise 2 --attempts 1")
    expect run.exit_code == 3 and Peers.chapters == revised_texts[..3]
    expect run.stdout.starts_with("1. 1.md: already published\n2. 2.md: UNCONFIRMED: ")
    expect run.stdout.lines()[1].ends_with(" {mark}")
    expect run.stdout.lines()[2..] == [
      "3. 3.md: canceled {mark}",
      "4. 4.md: canceled",
      "",
      "Published 3 of 4 chapters.",
      "The cutoff is chapter 2 (2.md).",
      "The service may have revised chapter 2. It's safe to run this again.",
    ]
  })
}

test "a correction doesn't replace a text that the service got after it listed its hashes" {
  with_book(live_book("# Two!", check_time: 10s), () => {
    Peers.next_statuses = [503]
    process = start_command("{live_command} --revise 2")
    wait(5s)
    Peers.chapters[1] = "# Deux"

    expect process.wait_for_exit(1m) == 1
    expect Peers.chapters == ["# One", "# Deux", "# Three"] and Peers.uploads == 2
    expect process.stdout().lines()[1]
      == "2. 2.md: FAILED: the upload failed after 2 attempts: the service answered 412 {mark}"
  })
}

// A simulated run has no stream for its progress, so the warning is tested in test/.
test "without a hash for each chapter, nothing is replaced" {
  with_book(live_book("# Two!"), () => {
    two_hashes = json.encode([hash_of("# One"), hash_of("# Two")])
    Peers.fixed_listing =
      "\{\"chapters\": 3{each("", ", \"sha256\": {two_hashes}", `, "sha256": 7`)}}"
    Peers.tells = each(true, false)
    run = run_command("{live_command} --revise 2")

    expect run.exit_code == 1
    expect checked_files()[..2] == ["1.md", "2.md"] and Peers.conditions == [(1, none), (2, none)]
    expect run.stdout.contains(
      "2. 2.md: FAILED: the upload failed after 1 attempt: the service answered 409"
    )
    if Peers.tells {
      expect Peers.questions == 1 and run.stdout.contains("\nPublished 3 of 4 chapters.\n")
    } else {
      expect run.stdout.contains("\nPublished at least 1 of 4 chapters.\n")
    }
  })
}

test "a mistake in --revise stops it before anything is done" {
  with_book(live_book("# Two!"), () => {
    value = each(
      "0",
      "5",
      "2-5",
      "3-2",
      "2-",
      "1,2",
      "2.md",
      "",
      "-",
      "-2",
      "+2",
      "1-+2",
      " 2",
      "0-2",
      "1-2-3",
      "1--2",
      "2.0",
      "1_0",
      "9223372036854775808",
      "1-18446744073709551618",
    )
    run = run_command("{live_command} {each("", "--revise 2")} --revise {shlex.quote(value)}")
    expect_nothing_done(run)
    expect run.stderr.contains("--revise")
  })
}

test "a range with leading zeros may not pass the end of the list either" {
  with_book(live_book("# Two!"), () => {
    run = run_command("{grep_command} --revise 01-007 1.md 2.md")
    expect_nothing_done(run)
    expect run.stderr == "deliver: --revise names chapter 7, but the list ends at 2\n"
  })
}

test "an interrupt waits for the reply to a correction" {
  with_book(live_book("# Two!"), () => {
    set_uploads(:slow(20s))
    process = start_command("{live_command} --revise 2")
    wait(10s)
    process.signal(:int)

    expect process.wait_for_exit(15s) == 130 and Peers.chapters == revised_texts[..3]
    expect process.stdout() == """
      1. 1.md: already published
      2. 2.md: revised
      3. 3.md: unfinished {mark}
      4. 4.md: unfinished

      The run was interrupted.
      Published 3 of 4 chapters.
      Revised 1 chapter.

      """
  })
}

test "of two editors who correct a chapter at once, just one replaces it" {
  with_book(live_book("# Two!", check_time: 10s), () => {
    write_chapter("deux.md", "# Deux", check_time: 10s)
    lines: List<Text> = [live_command, live_command.replace("2.md", "deux.md")]
    runs = simulate(only: [], () => tasks.map(lines, line => run_command("{line} --revise 2")))

    winner = if Peers.chapters[1] == "# Two!" { 0 } else { 1 }
    expect Peers.chapters == ["# One", ["# Two!", "# Deux"][winner], "# Three", "# Four"]
    expect runs[winner].exit_code == 0 and runs[winner].stdout.contains(".md: revised\n")
    expect runs[1 - winner].exit_code == 1 and runs[1 - winner].stdout.contains("answered 412")
  })
}

test "whatever fails, just the named chapter is replaced, and the report is true of it" {
  with_book(live_book("# Two!", check_time: 1s), () => {
    write_file("3.md", "# Three!")
    run = simulate(() => run_command("{live_command} --revise 2 --attempts 2"))
    wait(1m)  // The service may still act on a call that was given up on.

    is_replaced = Peers.chapters == revised_texts[..3]
    expect is_replaced or Peers.chapters == live_texts
    if run.stdout.lines().first_where(line => line.starts_with("2. ")) is some(line) {
      reads_revised = line == "2. 2.md: revised"
      expect line.contains("UNCONFIRMED") or reads_revised == is_replaced
      expect run.stdout.contains("Revised 1 chapter.") == reads_revised
    }

    expect run_command("{live_command} --revise 2-3").exit_code == 0
    expect Peers.chapters == ["# One", "# Two!", "# Three!", "# Four"]
  })
}

// What README.md's table for a live book says of one chapter, if no earlier one has failed.
data Expected { status: Text, is_checked: Bool, is_uploaded: Bool }

// `live` has none for each number that's revised by the time this chapter is due.
fn expected_for(live: [Text?], index: Int, text: Str, is_named: Bool, rechecks: Bool) -> Expected {
  (status, is_checked, is_uploaded): (Text, Bool, Bool) = if index >= live.size {
    ("published", true, true)
  } else if live[index] == text {
    ("already published", rechecks, false)
  } else if live.find_where(other => other == text) is some(other) {
    ("FAILED: its text is published as chapter {other + 1}", false, false)
  } else if is_named {
    ("revised", true, true)
  } else {
    ("FAILED: it differs from the published text, and --revise doesn't name it", false, false)
  }

  if is_checked and not text.starts_with("#") {
    return Expected {
      status: "FAILED: the check `grep -q ^#` exited with code 1",
      is_checked,
      is_uploaded: false,
    }
  }

  Expected { status, is_checked, is_uploaded }
}

test "any edits to a live book go as a plain model says" (
  book: [Wording; 6],
  live_count: LiveCount,
  edits: [(Position, Wording)?; 3],
  ranges: [(Position, Position)?; 3],
  names_all: Bool,
  rechecks: Bool,
  more_jobs: Small,
  buffer: Small,
) {
  with_book(five_chapters, () => {
    live = book[..live_count].map(wording => Text(wording.text))
    var drafts = book[..5].map(wording => wording.text)
    for change in edits {
      if change is some((index, wording)) { drafts[index] = wording.text }
    }

    Peers.chapters = live
    for index, text in drafts { write_chapter("{index + 1}.md", text, 1s) }
    var line = "{live_command} 5.md --jobs {1 + more_jobs} --buffer {buffer}", named = Set<Int>()
    if rechecks { line.add(" --recheck") }
    if names_all { line.add(" --revise 1-5") }
    for range in ranges {
      (one, other) = range else continue
      line.add(" --revise {min(one, other) + 1}-{max(one, other) + 1}")
      for index in min(one, other)..=max(one, other) { named.add(index) }
    }

    run = run_command(line)

    var chapters = copy live, conditions = List<(Int, Text?)>(), is_cut_off = false
    var unrevised = live.map(text => some(text))
    for index, text in drafts {
      expected = expected_for(unrevised, index, text, names_all or named.has(index), rechecks)
      if index < live_count and live[index] != text and expected.is_checked {
        unrevised[index] = none
      }

      heading = "{index + 1}. {index + 1}.md: "
      ending: Text = if index < live_count { " {mark}" } else { "" }
      has_failed = expected.status.starts_with("FAILED")
      printed = run.stdout.lines()[index]
      was_checked = checked_files().has("{index + 1}.md")
      if is_cut_off {
        // It may have been checked, or have failed, before the earlier one did.
        expect printed == "{heading}canceled{ending}"
          or (has_failed and printed == "{heading}{expected.status}{ending}")
        expect expected.is_checked or not was_checked
        continue
      }

      expect printed == "{heading}{expected.status}{if has_failed { ending } else { "" }}"
      expect was_checked == expected.is_checked
      is_cut_off = has_failed
      if expected.is_uploaded {
        conditions.push((index + 1, live.get(index).map(replaced => tag_of(replaced))))
        if index < live_count { chapters[index] = text } else { chapters.push(text) }
      }
    }

    expect Peers.chapters == chapters and Peers.conditions == conditions
    expect run.exit_code == if is_cut_off { 1 } else { 0 }
    expect run.stdout.lines()[6] == "Published {min(chapters.size, 5)} of 5 chapters."

    revised = conditions.count(((_, tag)) => tag is not none)
    expect run.stdout.contains("Revised") == (revised > 0)
    expect revised == 0
      or run.stdout.lines()[7] == "Revised {revised.with_noun("chapter", "chapters")}."
  })
}
