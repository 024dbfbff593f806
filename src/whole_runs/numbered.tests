// Taking each chapter's number from its name, with --numbered.
import file_details
import server/scenarios { Peers, remove_file, run_command, start_command, wait }
import ./harness {
  Book, LiveCount, Small, checked_files, expect_nothing_done, five_chapters, grep_command, mark,
  numbered_command, with_book, write_chapter,
}
import ./press { Press, tag_of }

with scenarios
with Peers = Press {}

fn headings_to(count: Size) -> List<Text> { List.filled_by(count, index => "# {index + 1}") }

const eleven_chapters = Book { files: headings_to(11), prefix: "ch" }

test "a list in the shell's order is published by its names' numbers, and just once" {
  with_book(eleven_chapters, () => {
    names = [1, 10, 11, 2, 3, 4, 5, 6, 7, 8, 9].map(number => "ch{number}.md")
    run = run_command("{numbered_command} {names.join(" ")}")
    expect run.exit_code == 0 and Peers.chapters == headings_to(11)
    expect run.stdout.lines()[1] == "2. ch2.md: published"
    expect run.stdout.lines()[9] == "10. ch10.md: published"
    expect run.stdout.ends_with("\n\nPublished 11 of 11 chapters.\n")

    for list in [names.join(" "), names.reversed().join(" ")] {
      again = run_command("{numbered_command} {list}")
      expect again.exit_code == 0 and Exec.calls.size == 11 and Peers.uploads == 11
      expect again.stdout.lines()[..11].map(line => Text(line))
        == List.filled_by(11, index => "{index + 1}. ch{index + 1}.md: already published")
    }
  })
}

test "without --numbered, a chapter's number is its place, whatever its name" {
  with_book(eleven_chapters, () => {
    run = run_command("{grep_command} ch2.md ch1.md")
    expect run.exit_code == 0 and Peers.chapters == ["# 2", "# 1"]
    expect run.stdout.starts_with("1. ch2.md: published\n")
  })
}

test "the report is in the order of the numbers, and has each name as it was given" {
  with_book(eleven_chapters, () => {
    write_chapter("part1/003-the-39-steps.md", "# 3")
    write_chapter("./2.md", "# 2")
    write_chapter("part9/ch01.md", "# 1")
    run = run_command("{numbered_command} part1/003-the-39-steps.md ./2.md part9/ch01.md")
    expect run.exit_code == 0 and Peers.chapters == headings_to(3)
    expect run.stdout == """
      1. part9/ch01.md: published
      2. ./2.md: published
      3. part1/003-the-39-steps.md: published

      Published 3 of 3 chapters.

      """
  })
}

test "a failure cancels the higher numbers, wherever they are in the list" {
  with_book(eleven_chapters, () => {
    write_chapter("ch2.md", "Two")
    run = run_command("{numbered_command} ch3.md ch1.md ch2.md")
    expect run.exit_code == 1 and Peers.chapters == ["# 1"] and Peers.uploads == 1
    expect run.stdout == """
      1. ch1.md: published
      2. ch2.md: FAILED: the check `grep -q ^#` exited with code 1
      3. ch3.md: canceled

      Published 1 of 3 chapters.
      The cutoff is chapter 2 (ch2.md).

      """
  })
}

test "--revise names a chapter by the number in its name, and not by its place" {
  with_book(Book { ..eleven_chapters, live: headings_to(3) }, () => {
    write_chapter("ch3.md", "# 3!")
    line = "{numbered_command} ch3.md ch4.md ch1.md ch2.md"
    refused = run_command("{line} --revise 1")
    expect refused.exit_code == 1 and Peers.uploads == 0
    expect refused.stdout.lines()[2]
      == "3. ch3.md: FAILED: it differs from the published text, and --revise doesn't name it {mark}"

    run = run_command("{line} --revise 3")
    expect run.exit_code == 0 and Peers.chapters == ["# 1", "# 2", "# 3!", "# 4"]
    expect Peers.conditions == [(3, tag_of("# 3")), (4, none)]
    expect run.stdout == """
      1. ch1.md: already published
      2. ch2.md: already published
      3. ch3.md: revised
      4. ch4.md: published

      Published 4 of 4 chapters.
      Revised 1 chapter.

      """
  })
}

test "a mistake in the numbers stops it before anything is done" {
  with_book(eleven_chapters, () => {
    (list, message): (Str, Str) = each(
      ("ch1.md epilogue.md", "there's no number in the name of epilogue.md"),
      ("ch1.md 2/notes.md", "there's no number in the name of 2/notes.md"),
      ("ch00.md ch1.md", "the number in ch00.md is 0, or is too large"),
      ("18446744073709551617.md", "the number in 18446744073709551617.md is 0, or is too large"),
      (
        "1.md ch9223372036854775808.md",
        "the number in ch9223372036854775808.md is 0, or is too large",
      ),
      ("ch1.md ch2.md ch02-old.md", "both ch2.md and ch02-old.md have the number 2"),
      ("ch2.md ch1.md ch2.md", "both ch2.md and ch2.md have the number 2"),
      ("ch4.md ch2.md --revise 5", "--revise names chapter 5, but the list ends at 4"),
      ("ch4.md ch2.md --revise 1", "--revise names chapter 1, which isn't in the list"),
      ("ch4.md ch2.md --revise 2-4", "--revise names chapter 3, which isn't in the list"),
    )
    run = run_command("{numbered_command} {list}")
    expect_nothing_done(run)
    expect run.stderr == "deliver: {message}\n"
  })
}

test "a chapter that would leave a gap is neither checked nor sent, until the gap is filled" {
  with_book(eleven_chapters, () => {
    run = run_command("{numbered_command} ch5.md ch4.md ch2.md ch1.md")
    expect run.exit_code == 1 and Peers.uploads == 2 and not checked_files().has("ch4.md")
    expect run.stdout == """
      1. ch1.md: published
      2. ch2.md: published
      4. ch4.md: FAILED: chapter 3 isn't in the list, and isn't published
      5. ch5.md: canceled

      Published 2 of 4 chapters.
      The cutoff is chapter 4 (ch4.md).

      """

    again = run_command("{numbered_command} ch5.md ch4.md ch3.md")
    expect again.exit_code == 0 and Peers.chapters == headings_to(5)
    expect again.stdout.ends_with("5. ch5.md: published\n\nPublished 3 of 3 chapters.\n")
  })
}

test "a list can start after the live chapters, if the service says how many it has" {
  with_book(Book { ..eleven_chapters, live: headings_to(4) }, () => {
    Peers.lists_hashes = each(true, false)
    Peers.tells = each(true, false)
    run = run_command("{numbered_command} ch5.md")
    if Peers.tells {
      expect run.exit_code == 0 and Peers.chapters == headings_to(5)
      expect run.stdout == "5. ch5.md: published\n\nPublished 1 of 1 chapter.\n"
    } else {
      expect run.exit_code == 1 and Peers.uploads == 0
      expect run.stdout.starts_with(
        "5. ch5.md: FAILED: chapter 1 isn't in the list, and the service didn't say that it has it\n"
      )
    }
  })
}

test "one file isn't published under two names' numbers, whenever they're linked" {
  with_book(Book { ..eleven_chapters, live: headings_to(4) }, () => {
    write_chapter("six-6.md", "# 6", check_time: 10s)
    line = "{numbered_command} --jobs 1 ch7.md six-6.md ch5.md"
    process = start_command(line)
    wait(5s)
    remove_file("ch7.md")
    file_details.make_symlink("ch5.md", at: "ch7.md")

    expect process.wait_for_exit(1m) == 1 and Peers.chapters == headings_to(6)
    expect process.stdout().contains("7. ch7.md: FAILED: it's the same file as chapter 5\n")
    expect run_command(line).exit_code == 2 and Peers.uploads == 2
  })
}

// The chapters with a lower `place` come earlier in the list.
data Entry { place: Small, zeros: Small, is_left_out: Bool, is_edited: Bool, is_named: Bool }

test "any part of a book, in any order, goes as a plain model says" (
  entries: [Entry; 6],
  live_count: LiveCount,
  more_jobs: Small,
  buffer: Small,
) {
  with_book(five_chapters, () => {
    var words = List<(Int, Text)>(), lines = List<Text>(), chapters = headings_to(live_count)
    var is_cut_off = false, uploads = 0
    Peers.chapters = chapters
    for index, entry in entries {
      if entry.is_left_out { continue }

      number = index + 1
      name = "part{entry.place}/ch{"0".repeat(entry.zeros)}{number}-{entry.place}.md"
      text = "# {number}{if entry.is_edited { "!" } else { "" }}"
      write_chapter(name, text)
      words.push((entry.place, if entry.is_named { "{name} --revise {number}" } else { name }))
      if is_cut_off { continue }

      status = if number > chapters.size + 1 {
        "FAILED: chapter {chapters.size + 1} isn't in the list"
      } else if number > live_count {
        chapters.push(text)
        uploads += 1
        "published"
      } else if not entry.is_edited {
        "already published"
      } else if entry.is_named {
        chapters[index] = text
        uploads += 1
        "revised"
      } else {
        "FAILED: it differs"
      }

      lines.push("{number}. {name}: {status}")
      is_cut_off = status.starts_with("FAILED")
    }

    list = words.sorted_by(word => word.0).map(word => word.1).join(" ")
    run = run_command("{numbered_command} --jobs {1 + more_jobs} --buffer {buffer} {list}")
    expect Peers.chapters == chapters and Peers.uploads == uploads
    expect run.exit_code == if words.is_empty() { 2 } else if is_cut_off { 1 } else { 0 }
    for index, line in lines { expect run.stdout.lines()[index].starts_with(line) }

    live = entries[..chapters.size].count(entry => not entry.is_left_out)
    expect words.is_empty() or run.stdout.contains("\nPublished {live} of {words.size} chapter")
  })
}
