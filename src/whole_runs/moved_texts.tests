// Texts that move to another number, as when a chapter is inserted or renamed.
import exec { Script }
import server/scenarios {
  Behavior, Peers, run_command, set_peer_behavior, start_command, wait, write_file,
}
import ./harness {
  Book, Position, Seconds, Small, Wording, checked_files, grep_command, five_chapters, mark,
  numbered_command, script_grep, seconds_to_end, with_book, write_chapter,
}
import ./press { Press, tag_of }

with scenarios
with Peers = Press {}

const insertion_command = "{numbered_command} ch1.md ch2.md ch3.md ch4.md ch5.md ch6.md ch7.md"

fn lettered(letters: Str) -> List<Text> { letters.char_list().map(letter => "# {letter}") }

// The service has a chapter for each letter of `live`, and ch1.md and so on hold those of `files`.
fn lettered_book(live: Str, files: Str) -> Book {
  Book { live: lettered(live), files: lettered(files), prefix: "ch" }
}

const insertion = lettered_book("ABCDEF", "ANBCDEF")

test "one run inserts a chapter, and the same command then does nothing" {
  with_book(insertion, () => {
    script_grep("ch2.md", each(0s, 1s))
    list = insertion_command.replace("--numbered", each("--numbered", ""))
    line = "{list} --revise 2-7 {each("", "-j 1 --buffer 0")}"
    run = run_command(line)
    expect run.stdout == """
      1. ch1.md: already published
      2. ch2.md: revised
      3. ch3.md: revised
      4. ch4.md: revised
      5. ch5.md: revised
      6. ch6.md: revised
      7. ch7.md: published

      Published 7 of 7 chapters.
      Revised 5 chapters.

      """
    expect run.exit_code == 0 and Peers.chapters == lettered("ANBCDEF")

    expect run_command(line).exit_code == 0
    expect checked_files() == List.filled_by(6, index => "ch{index + 2}.md")
    replaced = lettered("BCDEF")
    expect Peers.conditions
      == List.filled_by(6, index => (index + 2, replaced.get(index).map(text => tag_of(text))))
  })
}

test "an insertion that a check cuts off is finished by one more run" {
  with_book(insertion, () => {
    script_grep("ch4.md", 0s, code: 1)
    run = run_command("{insertion_command} --revise 2-7")
    expect run.exit_code == 1 and Peers.chapters == lettered("ANBDEF")
    expect run.stdout.lines()[3..] == [
      "4. ch4.md: FAILED: the check `grep -q ^#` exited with code 1 {mark}",
      "5. ch5.md: canceled {mark}",
      "6. ch6.md: canceled {mark}",
      "7. ch7.md: canceled",
      "",
      "Published 6 of 7 chapters.",
      "Revised 2 chapters.",
      "The cutoff is chapter 4 (ch4.md).",
    ]

    script_grep("ch4.md", 0s)
    again = run_command("{insertion_command} --revise 2-7")
    expect again.exit_code == 0 and Peers.chapters == lettered("ANBCDEF")
    expect again.stdout.ends_with("\nRevised 3 chapters.\n")
  })
}

test "a moved text that --revise doesn't name has changed, once its old number is revised" {
  with_book(insertion, () => {
    run = run_command("{insertion_command} --revise 2")
    expect run.exit_code == 1 and Peers.chapters == lettered("ANCDEF")
    expect checked_files() == ["ch2.md"]
    expect run.stdout.lines()[1..4] == [
      "2. ch2.md: revised",
      "3. ch3.md: FAILED: it differs from the published text, and --revise doesn't name it {mark}",
      "4. ch4.md: canceled {mark}",
    ]
  })
}

type Setback = bad_check | lost_reply | interrupt

test "a chapter is canceled or unfinished if a correction that it depends on gets no receipt" {
  // With a receipt, chapter 3 would be revised, fail its check, be changed or be misplaced.
  with_book(lettered_book(each("ABCDEF", "ABCDBF"), "ANBCDEF"), () => {
    script_grep("ch3.md", 0s, code: each(0, 1))
    setback = each(Setback.all)
    script_grep("ch2.md", 10s, code: Int(setback is :bad_check))
    if setback is :lost_reply { Peers.next_statuses = [0] }
    process = start_command("{insertion_command} --revise {each("2-7", "2")} --attempts 1")
    wait(5s)
    if setback is :interrupt { process.signal(:int) }

    (code, second, third): (Int, Str, Str) = match setback {
      :bad_check => (1, "FAILED", "canceled")
      :lost_reply => (3, "UNCONFIRMED", "canceled")
      :interrupt => (130, "unfinished", "unfinished")
    }

    expect process.wait_for_exit(1m) == code
    expect process.stdout().lines()[1].starts_with("2. ch2.md: {second}")
    expect process.stdout().lines()[2] == "3. ch3.md: {third} {mark}"
    expect not process.stdout().contains("moved back")
  })
}

test "a text is misplaced under the lowest number that isn't revised before it's due" {
  (live, drafts, number, other, uploads): (Str, Str, Int, Int, Int) = each(
    ("ABCDEF", "ABB", 3, 2, 0),
    ("ABCDEF", "ACB", 2, 3, 0),
    ("ABCBBF", "ANB", 3, 4, 1),
    ("BBCDEF", "NBB", 3, 2, 1),
  )
  with_book(lettered_book(live, drafts), () => {
    run = run_command("{numbered_command} ch1.md ch2.md ch3.md --revise 1-3")
    expect run.exit_code == 1 and Peers.uploads == uploads and Exec.calls.size == uploads
    expect run.stdout.lines()[number - 1]
      == "{number}. ch{number}.md: FAILED: its text is published as chapter {other} {mark}"
  })
}

test "two corrections in one run can have the same text" {
  with_book(lettered_book("ABC", "ANN"), () => {
    run = run_command("{grep_command} ch1.md ch2.md ch3.md --revise 2-3")
    expect run.exit_code == 0 and Peers.chapters == lettered("ANN")
    expect run.stdout.lines()[1..3] == ["2. ch2.md: revised", "3. ch3.md: revised"]
  })
}

test "an insertion stops at a text that the book repeats further on" {
  with_book(lettered_book("AXBX", "ANXBX"), () => {
    run = run_command("{grep_command} ch1.md ch2.md ch3.md ch4.md ch5.md --revise 2-5")
    expect run.exit_code == 1 and Peers.chapters == lettered("ANBX")
    expect run.stdout == """
      1. ch1.md: already published
      2. ch2.md: revised
      3. ch3.md: FAILED: its text is published as chapter 4 {mark}
      4. ch4.md: canceled {mark}
      5. ch5.md: canceled

      Published 4 of 5 chapters.
      Revised 1 chapter.
      The cutoff is chapter 3 (ch3.md).

      """
  })
}

test "any chapters are inserted in one run, which takes no longer than a new book would" (
  places: [Position?; 3],
  durations: [Seconds; 7],
  more_jobs: Small,
  buffer: Small,
) {
  var drafts = "ABCD"
  for index, place in places {
    if place is some(at) { drafts.insert(at, ["X", "Y", "Z"][index]) }
  }

  with_book(lettered_book("ABCD", drafts), () => {
    check_times = durations[..drafts.size].map(steps => 5 * steps)
    for index, seconds in check_times { script_grep("ch{index + 1}.md", 1s * seconds) }
    list = List.filled_by(drafts.size, index => "ch{index + 1}.md").join(" ")
    options = "--recheck --revise 1-4 --jobs {1 + more_jobs} --buffer {buffer}"
    began = Clock.monotonic()
    run = run_command("{numbered_command} {options} {list}")
    expect run.exit_code == 0 and Peers.chapters == lettered(drafts)

    expected = 1s * seconds_to_end(check_times, [0; 7], 1 + more_jobs, buffer)
    expect expected <= Clock.monotonic() - began < expected + 1s
  })
}

// What one file holds, and how long its check takes.
data Move { wording: Wording, is_unnamed: Bool, seconds: Seconds }

test "however a run ends, a text that's said to be published as a chapter is still there" (
  book: [Wording; 4],
  moves: [Move; 4],
  lost_reply: Position?,
  interrupt_at: Seconds?,
  more_jobs: Small,
  buffer: Small,
) {
  with_book(five_chapters, () => {
    // Chapter 1 is always corrected, so that most runs replace something.
    Peers.chapters = ["# A"] + book.map(wording => Text(wording.text))
    write_chapter("ch1.md", "# New")
    var line = "{numbered_command} --attempts 1 -j {1 + more_jobs} --buffer {buffer}"
    for index, move in moves {
      write_chapter("ch{index + 2}.md", move.wording.text, 1s * move.seconds)
      line.add(" ch{index + 2}.md")
      if not move.is_unnamed { line.add(" --revise {index + 2}") }
    }

    if lost_reply is some(index) {
      lost = Behavior { response: :late(1s), path: "/books/tale/chapters/{index + 1}" }
      set_peer_behavior("press", lost, optional: true)
    }

    process = start_command("{line} ch1.md --revise 1")
    if interrupt_at is some(seconds) {
      wait(500ms + 1s * seconds)
      if process.exit_code() is none { process.signal(:int) }
    }

    expect process.wait_for_exit(2m) is not none
    wait(1m)  // The service may still act on a call that was given up on.
    lines = process.stdout().lines().filter(printed => printed.contains(".md: "))
    for index, move in moves {
      (_, some(rest)) = lines[index + 1].cut_text("published as chapter ") else continue
      expect rest.cut(' ').0.to_int() is some(other)
        and Peers.chapters[other - 1] == move.wording.text
        and Peers.conditions.all(((sent, _)) => sent != other)
    }
  })
}

test "whatever fails, an insertion leaves at most one text out, and one more run finishes it" {
  with_book(insertion, () => {
    line = "{insertion_command} --revise 2-7 --attempts 2"
    run = simulate(() => run_command(line))
    wait(1m)  // The service may still act on a call that was given up on.
    expect not run.stdout.contains("is published as")
    expect lettered("ABCDEF").count(text => not Peers.chapters.has(text)) <= 1

    expect run_command(line).exit_code == 0 and Peers.chapters == lettered("ANBCDEF")
  })
}

test "a renamed chapter isn't published again under its new number, but a listed copy is" {
  with_book(lettered_book("AB", "ABB"), () => {
    run = run_command("{numbered_command} ch1.md ch3.md {each("", "--revise 3")}")
    expect run.exit_code == 1 and Exec.calls.is_empty() and Peers.uploads == 0
    expect run.stdout == """
      1. ch1.md: already published
      3. ch3.md: FAILED: its text is published as chapter 2

      Published 1 of 2 chapters.
      The cutoff is chapter 3 (ch3.md).

      """

    expect run_command("{numbered_command} ch1.md ch2.md ch3.md").exit_code == 0
    expect Peers.chapters == lettered("ABB")
  })
}

test "a new number gets any text but one that's live under a number that the list leaves out" (
  book: [(Wording, Bool); 4],
  additions: [Wording; 2],
) {
  with_book(five_chapters, () => {
    Exec.register("spell", Script {})
    var line = "--book tale --check spell --numbered", chapters = List<Text>()
    for index, (wording, is_listed) in book[..] + additions.map(wording => (wording, true)) {
      chapters.push(wording.text)
      write_file("{index + 1}.md", wording.text)
      if is_listed { line.add(" {index + 1}.md") }
    }

    Peers.chapters = chapters[..4]
    run = run_command(line)

    fresh = additions.find_where(wording => book.has((wording, false))) else 2
    expect Peers.chapters == chapters[..4 + fresh] and Exec.calls.size == fresh
    expect run.exit_code == Int(fresh < 2)
    if additions.get(fresh) is some(wording) and book.find((wording, false)) is some(lowest) {
      expect run.stdout.contains(
        "{5 + fresh}.md: FAILED: its text is published as chapter {lowest + 1}\n"
      )
    }
  })
}
