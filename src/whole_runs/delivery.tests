// Whole runs, on every subject.
import exec { Script }
import file_details
import io
import json
import shlex
import system
import tasks
import unix
import server/scenarios {
  Behavior, Peers, read_file, remove_file, run_command, set_peer, set_peer_behavior, start_command,
  wait, write_file,
}
import ./harness {
  Book, LiveCount, Position, Seconds, Small, Wording, checked_files, expect_nothing_done,
  expect_true_report, five_chapters, grep_command, mark, numbered_command, script_grep,
  script_spell, seconds_to_end, spell_command, texts, with_book, write_chapter,
}
import ./press { Press, hash_of, set_uploads, tag_of }

with scenarios
with Peers = Press {}

// ## Tests

test "chapters are checked together, and published in reading order" {
  with_book(five_chapters, () => {
    script_spell([(50, 0), (40, 0), (30, 0), (20, 0), (10, 0)])
    began = Clock.monotonic()
    run = run_command("{spell_command} --jobs 5")
    expect Clock.monotonic() - began < 55s
    expect run.exit_code == 0 and run.stdout.ends_with("Published 5 of 5 chapters.\n")
    expect Peers.chapters == texts and Peers.uploads == 5
  })
}

test "a failure stops the later checkers, and the earlier chapters still finish" {
  with_book(five_chapters, () => {
    script_spell([(20, 0), (10, 0), (5, 1), (50, 0), (1, 0)])
    began = Clock.monotonic()
    run = run_command("{spell_command} --jobs 5")
    expect Clock.monotonic() - began < 25s and Exec.signals.has(:term)
    expect run.exit_code == 1 and Peers.chapters == ["one", "two"]
    expect run.stdout == """
      1. 1.md: published
      2. 2.md: published
      3. 3.md: FAILED: the check `spell` exited with code 1
          checked
      4. 4.md: canceled
      5. 5.md: canceled

      Published 2 of 5 chapters.
      The cutoff is chapter 3 (3.md).

      """
  })
}

test "a mistake in the command line stops it before anything is checked" {
  with_book(five_chapters, () => {
    run = run_command(
      each(
        "--book tale --check spell",
        "--book tale 1.md",
        "--book .. --check spell 1.md",
        "{spell_command} ./2.md",
        "{spell_command} missing.md ./2.md",
        "{spell_command} --check \"spell 'en\"",
        "{spell_command} --jobs 0",
        "{spell_command} --buffer=-1",
        "{spell_command} --attempts 0",
        "{spell_command} --check-timeout 0s",
        "PUBLISH_URL=nowhere {spell_command}",
        "PUBLISH_TOKEN= {spell_command}",
      )
    )
    expect_nothing_done(run)
  })
}

test "a check that's written as two commands is refused before anything is done" {
  with_book(five_chapters, () => {
    for program in ["spell", "grep", "true", "cat", "wc"] { Exec.register(program, Script {}) }
    check = each(
      "grep -q . && grep -q ^#",
      "true; false",
      "cat | wc",
      "true &",
      "wc -w >count",
      "wc <",
      "grep -qE One|Two",
      "true\nfalse",
      "grep -q . # it isn't empty\ngrep -q ^# # it's got a heading",
      "grep -q . # not empty \\\ngrep -q ^#",
      `grep -q "\." && grep -q '^#'`,
    )
    run = run_command(
      "--book tale {each("", "--check spell")} --check {shlex.quote(check)} 1.md 2.md"
    )
    expect_nothing_done(run)
    expect run.stderr.contains(check.replace("\n", `\x0a`))
    expect run.stderr.ends_with("Give each program its own --check, or quote the character.\n")
  })
}

test "a shell that would take the path as $0 is refused, and the working form is shown" {
  with_book(five_chapters, () => {
    for program in ["sh", "bash"] { Exec.register(program, Script {}) }
    check = each(`sh -c '! grep -q teh "$1"'`, `bash -o pipefail -ec '! cat "$@" | grep -q teh'`)
    run = run_command("--book tale --check {shlex.quote(check)} 1.md")
    expect_nothing_done(run)
    expect run.stderr.contains("would take the path as $0") and run.stderr.contains("{check} sh")
  })
}

test "a shell that names its $0, or reads it, is given the chapter" {
  with_book(five_chapters, () => {
    Exec.register("sh", Script { code: 1 })
    check = each(`sh -c '! grep -q teh "$1"' sh`, `sh -c '! grep -q teh "$0"'`)
    expect run_command("--book tale --check {shlex.quote(check)} 1.md").exit_code == 1
    expect checked_files() == ["1.md"] and Peers.uploads == 0
  })
}

test "an operator that's quoted or escaped is passed to the checker" {
  with_book(five_chapters, () => {
    Exec.register("grep", Script {})
    check = each(`grep -qE 'One|Two'`, `grep -qE "One|Two"`, `grep -qE One\|Two`)
    run = run_command("--book tale --check {shlex.quote(check)} 1.md 2.md")
    expect run.exit_code == 0 and Peers.chapters == ["one", "two"]
    expect Exec.calls[0] == ["grep", "-qE", "One|Two", "1.md"]
  })
}

test "a # with no line break after it is passed to the checker" {
  with_book(five_chapters, () => {
    Exec.register("grep", Script { code: 1 })
    expect run_command("--book tale --check 'grep -q #' 1.md").exit_code == 1
    expect Exec.calls == [["grep", "-q", "#", "1.md"]] and Peers.uploads == 0
  })
}

test "a checker never gets a name that could be an option or an assignment" {
  with_book(five_chapters, () => {
    Exec.register("spell", Script {})
    file = "{each("", "part/", "v=2/")}{each("", "-", ".")}{each("a.md", "a=b.md", "=", "a=")}"
    write_file(file, "text")
    start = each("", "./", "/here/", "../here/")
    name = "{start}{file}"
    run = run_command("--book tale --check spell -- {name}")
    expect run.stdout.starts_with("1. {name}: published\n")

    is_unclear = name.starts_with("-") or (name.has('=') and start is "" | "../here/")
    expect checked_files() == [if is_unclear { "./{name}" } else { name }]
  })
}

test "a list is refused just if it has a file twice, whether or not that's there yet" (
  entries: [(Position, Bool); 4],
  is_missing: [Bool; 5],
) {
  with_book(five_chapters, () => {
    Exec.register("spell", Script {})
    for index in 0..5 {
      if is_missing[index] { remove_file("{index + 1}.md") }
    }

    names = entries.map(((index, has_dot)) => "{if has_dot { "./" } else { "" }}{index + 1}.md")
    has_repeat = Set.of(entries.map(entry => entry.0)).size < entries.size
    expect (run_command("--book tale --check spell {names.join(" ")}").exit_code == 2) == has_repeat
  })
}

test "a file that's listed twice isn't published twice if it arrives late" {
  with_book(five_chapters, () => {
    script_spell([(10, 0), (0, 0)])
    remove_file("2.md")
    process = start_command("--book tale --check spell --buffer 0 1.md 2.md 2.md")
    wait(5s)
    write_file("2.md", "two")

    expect process.wait_for_exit(1m) == 2 and Peers.chapters == []
  })
}

type Route = relative | absolute | through_link

fn Route.name(self, index: Int) -> Text {
  match self {
    :relative => "{index + 1}.md"
    :absolute => "/here/{index + 1}.md"
    :through_link => "link-{index + 1}.md"
  }
}

test "by any name, a file that appears after the run began fails in its turn" (
  entries: [(Position, Route); 3],
  is_late: [Bool; 5],
) {
  with_book(five_chapters, () => {
    Exec.register("spell", Script { steps: [:sleep(10s)] })
    for index in 0..5 {
      file_details.make_symlink(system.any_path("{index + 1}.md"), at: "./link-{index + 1}.md")
      if is_late[index] { remove_file("{index + 1}.md") }
    }

    write_file("preface.md", "preface")
    names = entries.map(((index, route)) => route.name(index))
    process = start_command("--book tale --check spell --jobs 1 preface.md {names.join(" ")}")
    wait(5s)
    for index, text in texts {
      if is_late[index] { write_file("{index + 1}.md", text) }
    }

    code = process.wait_for_exit(1m)
    expect Set.of(Peers.chapters).size == Peers.chapters.size

    found = entries.map(entry => entry.0).filter(index => not is_late[index])
    if Set.of(found).size < found.size or Set.of(names).size < names.size {
      expect code == 2 and Peers.chapters == []
    } else if entries.find_where(entry => is_late[entry.0]) is some(late) {
      expect code == 1 and Peers.chapters == ["preface"] + found[..late].map(index => texts[index])
      expect process.stdout()
        .contains("{late + 2}. {names[late]}: FAILED: it can't be read: no such file or folder\n")
    } else {
      expect code == 0 and Peers.chapters == ["preface"] + found.map(index => texts[index])
    }
  })
}

type Arrival = moved | hard_linked | linked | copied

test "a file that comes to have a later chapter's name too isn't published again, but a copy is" {
  with_book(five_chapters, () => {
    // Chapter 1 has been checked by the time of the change, and may be published or on its way.
    script_spell([(1, 0), (10, 0), (1, 0), (1, 0), (1, 0)])
    set_uploads(:slow(each(0s, 20s)))
    process = start_command("{spell_command} --jobs 1")
    wait(5s)
    remove_file("3.md")
    arrival = each(Arrival.all)
    match arrival {
      :moved => io.rename("1.md", "3.md")
      :hard_linked => file_details.make_hard_link("1.md", at: "3.md")
      :linked => file_details.make_symlink("1.md", at: "3.md")
      :copied => write_file("3.md", "one")
    }

    code = process.wait_for_exit(2m)
    if arrival is :copied {
      expect code == 0 and Peers.chapters == ["one", "two", "one", "four", "five"]
    } else {
      expect code == 1 and Peers.chapters == ["one", "two"]
      expect process.stdout().contains("3. 3.md: FAILED: it's the same file as chapter 1\n")
    }
  })
}

test "an earlier chapter that then times out becomes the cutoff" {
  with_book(five_chapters, () => {
    script_spell([(30, 0), (1000, 0), (1, 0), (5, 1), (1, 0)])
    run = run_command("{spell_command} --check-timeout 40s")
    expect run.exit_code == 1 and Peers.chapters == ["one"]
    expect run.stdout == """
      1. 1.md: published
      2. 2.md: FAILED: the check `spell` timed out after 40s
      3. 3.md: canceled
      4. 4.md: FAILED: the check `spell` exited with code 1
          checked
      5. 5.md: canceled

      Published 1 of 5 chapters.
      The cutoff is chapter 2 (2.md).
      The cutoff moved back: it was chapter 4, until chapter 2 failed too.

      """
  })
}

test "a refused upload becomes the cutoff, and stops the later checkers" {
  with_book(five_chapters, () => {
    Peers.chapters = ["one", "another two"]
    Peers.lists_hashes = false
    script_spell([(10, 0), (10, 0), (50, 0), (5, 1), (1, 0)])
    began = Clock.monotonic()
    run = run_command(spell_command)
    expect Clock.monotonic() - began < 15s
    expect run.exit_code == 1 and Peers.chapters == ["one", "another two"]
    expect run.stdout.starts_with("""
      1. 1.md: already published
      2. 2.md: FAILED: the upload failed after 1 attempt: the service answered 409 (an earlier run published this number)
          a different text is published under this number
      3. 3.md: canceled
      """)
    expect run.stdout.ends_with("it was chapter 4, until chapter 2 failed too.\n")
  })
}

test "a full buffer holds back new checks, until the chapter that's due is published" {
  with_book(five_chapters, () => {
    buffer = each(0..4)
    script_spell([(50, 0), (1, 0), (1, 0), (1, 0), (1, 0)])
    process = start_command("{spell_command} --jobs {each(2, 5)} --buffer {buffer}")
    wait(45s)
    expect Exec.calls.size == 1 + buffer and Peers.uploads == 0
    expect process.wait_for_exit(15s) == 0 and Peers.chapters == texts
  })
}

test "no more chapters are checked at once than --jobs allows" {
  with_book(five_chapters, () => {
    script_spell(List.filled(5, (10, 0)))
    process = start_command("{spell_command} --jobs 2")
    wait(5s)
    for started in [2, 4, 5] {
      expect Exec.calls.size == started
      wait(10s)
    }

    expect process.exit_code() == 0
  })
}

test "by default 4 chapters are checked at once, for up to a minute, and 8 may get ahead" {
  with_book(five_chapters, () => {
    names = List.filled_by(12, index => "{index + 1}.md")
    for name in names { write_file(name, name) }
    script_spell([(1000, 0)] + List.filled(11, (10, 0)))
    process = start_command("--book tale --check spell {names.join(" ")}")
    wait(5s)
    expect Exec.calls.size == 4
    wait(50s)
    expect Exec.calls.size == 9
    expect process.wait_for_exit(6s) == 1 and process.stdout().contains("timed out after 60s")
  })
}

test "by default an upload is tried 5 times, for 30 s each" {
  with_book(five_chapters, () => {
    Exec.register("spell", Script {})
    set_uploads(:stall)
    began = Clock.monotonic()
    expect run_command(spell_command).stdout.contains("the upload failed after 5 attempts: ")
    expect 150s <= Clock.monotonic() - began < 158s
  })
}

test "a check may take as long as its time limit allows" {
  with_book(five_chapters, () => {
    script_spell(List.filled(5, (86_000, 0)))
    process = start_command("{spell_command} --jobs 5 --check-timeout 24h")
    expect process.wait_for_exit(24h) == 0 and Peers.chapters == texts
  })
}

test "a second run carries on from a chapter that was missing" {
  with_book(five_chapters, () => {
    Exec.register("spell", Script {})
    remove_file("3.md")
    expect run_command(spell_command).exit_code == 1 and Peers.chapters == ["one", "two"]

    write_file("3.md", "three")
    run = run_command(spell_command)
    expect run.exit_code == 0 and Peers.chapters == texts
    expect run.stdout.contains("2. 2.md: already published\n3. 3.md: published\n")
  })
}

test "a chapter that's edited while it waits is published as it was checked" {
  with_book(five_chapters, () => {
    script_spell([(50, 0), (1, 0), (1, 0), (1, 0), (1, 0)])
    process = start_command(spell_command)
    wait(20s)
    write_file("2.md", "tow")
    expect process.wait_for_exit(1m) == 0 and Peers.chapters == texts
  })
}

test "a chapter whose replies are all too late is reported as unconfirmed" {
  with_book(five_chapters, () => {
    Exec.register("spell", Script {})
    set_peer("press", :slow(3s))
    run = run_command("{spell_command} --upload-timeout 2s --attempts 2")
    expect run.exit_code == 3 and run.stdout.starts_with("1. 1.md: UNCONFIRMED: ")
    wait(5s)
    expect Peers.chapters == ["one"] and Peers.uploads == 2
  })
}

test "an upload that ends in a 409 has failed, whatever came before" {
  with_book(five_chapters, () => {
    Exec.register("spell", Script {})
    Peers.chapters = ["another one"]
    Peers.lists_hashes = false
    Peers.next_statuses = [503]
    run = run_command("--book tale --check spell 1.md 2.md")
    expect run.exit_code == 1
    expect run.stdout == """
      1. 1.md: FAILED: the upload failed after 2 attempts: the service answered 409 (an earlier run published this number)
          a different text is published under this number
      2. 2.md: canceled

      Published 1 of 2 chapters.
      The cutoff is chapter 1 (1.md).

      """
  })
}

test "any other refusal after a lost reply is reported as unconfirmed" {
  with_book(five_chapters, () => {
    Exec.register("spell", Script {})
    Peers.next_statuses = [0, 401]
    run = run_command("--book tale --check spell 1.md 2.md")
    expect run.exit_code == 3 and Peers.chapters == ["one"]
    expect run.stdout.starts_with(
      "1. 1.md: UNCONFIRMED: the upload failed after 2 attempts: the service answered 401\n"
    )
  })
}

// ## Interrupts

test "an interrupt stops the checkers, and lets the upload that's under way finish" {
  with_book(five_chapters, () => {
    script_spell([(1, 0), (1, 0), (50, 0), (2, 1), (1, 0)])
    set_uploads(:slow(20s))
    process = start_command(spell_command)
    wait(10s)
    (signal, code) =
      each((unix.SignalKind.int, 130), (unix.SignalKind.term, 143), (unix.SignalKind.hup, 129))
    process.signal(signal)

    expect process.wait_for_exit(15s) == code and Peers.chapters == ["one"]
    expect process.stdout() == """
      1. 1.md: published
      2. 2.md: unfinished
      3. 3.md: unfinished
      4. 4.md: FAILED: the check `spell` exited with code 1
          checked
      5. 5.md: canceled

      The run was interrupted.
      Published 1 of 5 chapters.
      The cutoff is chapter 4 (4.md).

      """
  })
}

test "an interrupt waits for a reply for as long as --upload-timeout allows" {
  with_book(five_chapters, () => {
    Exec.register("spell", Script {})
    set_uploads(:slow(9m))
    process = start_command("{spell_command} --upload-timeout 10m")
    wait(1s)
    process.signal(:int)

    expect process.wait_for_exit(10m) == 130 and Peers.chapters == ["one"]
    expect process.stdout().starts_with("1. 1.md: published\n2. 2.md: unfinished\n")
  })
}

test "a second Ctrl-C ends it at once" {
  with_book(five_chapters, () => {
    Exec.register("spell", Script {})
    set_uploads(:stall)
    process = start_command(spell_command)
    for _ in 0..2 {
      wait(1s)
      process.signal(:int)
    }

    expect process.wait_for_exit(100ms) == 130 and process.stdout() == ""
  })
}

test "an upload isn't retried after an interrupt" {
  with_book(five_chapters, () => {
    Exec.register("spell", Script {})
    set_uploads(:stall)
    process = start_command(spell_command)
    wait(10s)
    process.signal(:int)

    expect process.wait_for_exit(25s) == 130
    expect process.stdout().starts_with("1. 1.md: UNCONFIRMED: the upload failed after 1 attempt: ")
  })
}

test "whenever it's interrupted, the report is true" {
  with_book(five_chapters, () => {
    script_spell([(2, 0), (1, 0), (3, 0), (1, 0), (1, 0)])
    set_uploads(:slow(1s), optional: true)  // An early interrupt comes before any upload.
    process = start_command("{spell_command} --buffer 2")
    wait(500ms * each(1..14))
    process.signal(:int)

    expect process.wait_for_exit(2s) == 130 and not process.stdout().contains("cutoff")
    wait(5s)
    expect process.stdout().contains("Published {Peers.chapters.size} of 5")
    expect_true_report(process.stdout())
  })
}

test "an interrupt just as the delivery ends doesn't lose the report" {
  with_book(five_chapters, () => {
    script_spell([(1, 0), (1, 1)])
    process = start_command("--book tale --check spell 1.md 2.md")
    wait(1s + 1ms * each(0..40))
    if process.exit_code() is none { process.signal(:int) }

    expect process.wait_for_exit(3s) is some(1 | 130)
    expect process.stdout().contains("Published {Peers.chapters.size} of 2 chapters.")
  })
}

// ## A second run, with a service that lists no hashes

const serial_command = "{grep_command} 1.md 2.md 3.md"

const serial = Book {
  live: ["# One", "# Two"],
  files: ["# One", "# Two", "# Three"],
  lists_hashes: false,
}

test "published chapters still count when one of them has been edited" {
  with_book(Book { ..serial, files: ["# One!", "# Two", "# Three"] }, () => {
    run = run_command(serial_command)
    expect run.exit_code == 1 and Peers.chapters == ["# One", "# Two"]
    expect run.stdout == """
      1. 1.md: FAILED: the upload failed after 1 attempt: the service answered 409 (an earlier run published this number)
          a different text is published under this number
      2. 2.md: canceled (an earlier run published this number)
      3. 3.md: canceled

      Published 2 of 3 chapters.
      The cutoff is chapter 1 (1.md).

      """
  })
}

test "a published chapter still counts when it fails a check" {
  with_book(Book { ..serial, files: ["# One", "Two", "# Three"] }, () => {
    run = run_command(serial_command)
    expect run.exit_code == 1
    expect run.stdout == """
      1. 1.md: already published
      2. 2.md: FAILED: the check `grep -q ^#` exited with code 1 (an earlier run published this number)
      3. 3.md: canceled

      Published 2 of 3 chapters.
      The cutoff is chapter 2 (2.md).

      """
  })
}

test "published chapters still count after an interrupt" {
  with_book(Book { ..serial, check_time: 50s }, () => {
    process = start_command(serial_command)
    wait(10s)
    process.signal(:int)

    expect process.wait_for_exit(3s) == 130
    expect process.stdout() == """
      1. 1.md: unfinished (an earlier run published this number)
      2. 2.md: unfinished (an earlier run published this number)
      3. 3.md: unfinished

      The run was interrupted.
      Published 2 of 3 chapters.

      """
  })
}

test "the count says \"at least\" when the service is down" {
  with_book(serial, () => {
    set_peer("press", :down)
    run = run_command("{serial_command} --attempts 1")
    expect run.exit_code == 1 and not run.stdout.contains("an earlier run")
    expect run.stdout.starts_with("1. 1.md: FAILED: the upload failed after 1 attempt: ")
    expect run.stdout.cut('\n').1 == """
      2. 2.md: canceled
      3. 3.md: canceled

      Published at least 0 of 3 chapters.
      The service didn't say what it already has.
      The cutoff is chapter 1 (1.md).

      """
  })
}

test "a chapter that was already live doesn't read as new after a retry" {
  with_book(serial, () => {
    set_uploads(:stall)
    process = start_command(serial_command)
    wait(10s)
    set_uploads(:ok)

    expect process.wait_for_exit(1m) == 0
    expect process.stdout().starts_with("""
      1. 1.md: already published
      2. 2.md: already published
      3. 3.md: published
      """)
  })
}

test "a service that won't say what it has still gets the book" {
  with_book(serial, () => {
    Peers.tells = false
    run = run_command(serial_command)
    expect run.exit_code == 0 and Peers.chapters == ["# One", "# Two", "# Three"]
    expect run.stdout.ends_with("3. 3.md: published\n\nPublished 3 of 3 chapters.\n")
  })
}

test "only the listed chapters are counted" {
  with_book(Book { ..serial, files: ["One", "# Two", "# Three"] }, () => {
    Peers.chapters.append(["# Three", "# Four", "# Five"])
    run = run_command(serial_command)
    expect run.exit_code == 1
    expect run.stdout == """
      1. 1.md: FAILED: the check `grep -q ^#` exited with code 1 (an earlier run published this number)
      2. 2.md: canceled (an earlier run published this number)
      3. 3.md: canceled (an earlier run published this number)

      Published 3 of 3 chapters.
      The cutoff is chapter 1 (1.md).

      """
  })
}

test "a book that the service has never heard of has an exact count" {
  with_book(Book { ..serial, files: ["# One", "Two", "# Three"] }, () => {
    Peers.chapters = []
    expect run_command(serial_command).stdout == """
      1. 1.md: published
      2. 2.md: FAILED: the check `grep -q ^#` exited with code 1
      3. 3.md: canceled

      Published 1 of 3 chapters.
      The cutoff is chapter 2 (2.md).

      """
  })
}

test "a question that's never answered takes no more than an upload may" {
  with_book(Book { ..serial, files: ["# One", "# Two", "Three"] }, () => {
    Peers.telling_time = 10m
    process = start_command("{serial_command} --attempts 3 --upload-timeout 10s")
    wait(29s)
    expect Exec.calls.is_empty()  // The checks wait for it.

    // That's 30 s for the attempts, and up to 1.5 s between them.
    expect process.wait_for_exit(3s) == 1 and Peers.questions == 3
    expect process.stdout() == """
      1. 1.md: already published
      2. 2.md: already published
      3. 3.md: FAILED: the check `grep -q ^#` exited with code 1

      Published at least 2 of 3 chapters.
      The service didn't say what it already has.
      The cutoff is chapter 3 (3.md).

      """
  })
}

test "an interrupt doesn't wait for the service to say what it has" {
  with_book(serial, () => {
    // The interrupt comes either during an attempt or between two.
    busy = Behavior { response: :status(503), headers: [("retry-after", "60")] }
    set_peer_behavior("press", each(Behavior { response: :stall }, busy))
    process = start_command(serial_command)
    wait(10s)
    process.signal(:int)

    expect process.wait_for_exit(100ms) == 130 and Exec.calls.is_empty()
    expect process.stdout().ends_with("""
      The run was interrupted.
      Published at least 0 of 3 chapters.
      The service didn't say what it already has.

      """)
  })
}

test "an upload whose reply is lost isn't taken for an earlier run's" {
  with_book(serial, () => {
    Peers.chapters = []
    set_peer("press", :slow(5s))
    set_uploads(:late(0s))
    run = run_command("{serial_command} --attempts 1")
    expect run.exit_code == 3 and Peers.chapters == ["# One"]
    expect run.stdout.starts_with("1. 1.md: UNCONFIRMED: ") and not run.stdout.contains("earlier")
    expect run.stdout.contains("Published 0 of 3 chapters.")
  })
}

// ## Keeping a live book up to date

const live_command = "{grep_command} 1.md 2.md 3.md 4.md"
const live_texts: List<Text> = ["# One", "# Two", "# Three"]

// The service has three chapters, and the files hold those and a fourth, but with `second` in 2.md.
fn live_book(second: Str, check_time: Duration = 0s) -> Book {
  Book { live: live_texts, files: ["# One", second, "# Three", "# Four"], check_time }
}

test "unchanged chapters aren't uploaded, and are only checked with --recheck" {
  with_book(live_book("# Two"), () => {
    rechecks = each(false, true)
    run = run_command("{live_command} {if rechecks { "--recheck" } else { "" }}")
    expect checked_files() == if rechecks { ["1.md", "2.md", "3.md", "4.md"] } else { ["4.md"] }
    expect Peers.conditions == [(4, none)]
    expect run.exit_code == 0 and Peers.chapters == live_texts + ["# Four"]
    expect run.stdout == """
      1. 1.md: already published
      2. 2.md: already published
      3. 3.md: already published
      4. 4.md: published

      Published 4 of 4 chapters.

      """
  })
}

test "an unchanged chapter can fail --recheck, which cancels the later ones" {
  with_book(live_book("Two"), () => {
    Peers.chapters[1] = "Two"
    run = run_command("{live_command} --recheck")
    expect run.exit_code == 1 and Peers.uploads == 0
    expect run.stdout == """
      1. 1.md: already published
      2. 2.md: FAILED: the check `grep -q ^#` exited with code 1 {mark}
      3. 3.md: canceled {mark}
      4. 4.md: canceled

      Published 3 of 4 chapters.
      The cutoff is chapter 2 (2.md).

      """
  })
}

test "a changed chapter is neither checked nor uploaded, and cuts the book off" {
  with_book(live_book("# Two!"), () => {
    run = run_command(
      "{live_command} {each("", "--recheck", "--revise 3", "--revise 1 --revise 3-4")}"
    )
    expect run.exit_code == 1 and Peers.uploads == 0 and not checked_files().has("2.md")
    expect run.stdout == """
      1. 1.md: already published
      2. 2.md: FAILED: it differs from the published text, and --revise doesn't name it {mark}
      3. 3.md: canceled {mark}
      4. 4.md: canceled

      Published 3 of 4 chapters.
      The cutoff is chapter 2 (2.md).

      """
  })
}

test "a list that leaves a chapter out fails where the next is misplaced" {
  with_book(live_book("# Two"), () => {
    run = run_command("{grep_command} 1.md 3.md {each("", "--revise 2")}")
    expect run.exit_code == 1 and Peers.uploads == 0 and Exec.calls.is_empty()
    expect run.stdout == """
      1. 1.md: already published
      2. 3.md: FAILED: its text is published as chapter 3 {mark}

      Published 2 of 2 chapters.
      The cutoff is chapter 2 (3.md).

      """
  })
}

test "a live chapter that can't be read isn't skipped" {
  with_book(live_book("# Two"), () => {
    remove_file("2.md")
    run = run_command(live_command)
    expect run.exit_code == 1 and Peers.uploads == 0
    expect run.stdout.contains("2.md: FAILED: it can't be read: no such file or folder {mark}\n")
  })
}

test "the file of an unchanged chapter isn't published under a new number, but a copy is" {
  with_book(live_book("# Two"), () => {
    write_chapter("5.md", "# Five")
    script_grep("4.md", 10s)
    process = start_command("{live_command} 5.md --jobs 1")
    wait(5s)
    is_moved = each(false, true)
    if is_moved { io.rename("1.md", "5.md") } else { write_file("5.md", "# One") }

    code = process.wait_for_exit(1m)
    if is_moved {
      expect code == 1 and Peers.chapters == live_texts + ["# Four"]
      expect process.stdout().contains("5. 5.md: FAILED: it's the same file as chapter 1\n")
    } else {
      expect code == 0 and Peers.chapters == live_texts + ["# Four", "# One"]
    }
  })
}

// ## Corrections

const revised_texts: List<Text> = ["# One", "# Two!", "# Three", "# Four"]

const revised_report = """
  1. 1.md: already published
  2. 2.md: revised
  3. 3.md: already published
  4. 4.md: published

  Published 4 of 4 chapters.
  Revised 1 chapter.

  """

test "a correction is checked and replaces its chapter, and the same command then does nothing" {
  with_book(live_book("# Two!"), () => {
    line = "{live_command} {each("--revise 2", "--revise 1-4 --revise 2", "--revise 1-2", "--revise 2-3")}"
    run = run_command(line)
    expect run.exit_code == 0 and run.stdout == revised_report and Peers.chapters == revised_texts

    again = run_command(line)
    expect again.exit_code == 0
    expect again.stdout == """
      1. 1.md: already published
      2. 2.md: already published
      3. 3.md: already published
      4. 4.md: already published

      Published 4 of 4 chapters.

      """
    expect checked_files() == ["2.md", "4.md"]
    expect Peers.conditions == [(2, tag_of("# Two")), (4, none)]
  })
}

test "a correction that fails its check replaces nothing" {
  with_book(live_book("Two!"), () => {
    run = run_command("{live_command} --revise 2")
    expect run.exit_code == 1 and Peers.uploads == 0
    expect run.stdout == """
      1. 1.md: already published
      2. 2.md: FAILED: the check `grep -q ^#` exited with code 1 {mark}
      3. 3.md: canceled {mark}
      4. 4.md: canceled

      Published 3 of 4 chapters.
      The cutoff is chapter 2 (2.md).

      """
  })
}

test "a correction whose reply is lost is sent again, with the same condition" {
  with_book(live_book("# Two!"), () => {
    Peers.next_statuses = [0]
    run = run_command("{live_command} --revise 2")
    expect run.exit_code == 0 and run.stdout == revised_report and Peers.chapters == revised_texts
    expect Peers.conditions == [(2, tag_of("# Two")), (2, tag_of("# Two")), (4, none)]
  })
}

test "a correction that's never confirmed may have been revised" {
  with_book(live_book("# Two!"), () => {
    Peers.next_statuses = [0]
    run = run_command("{live_command} --revise 2 --attempts 1")
    expect run.exit_code == 3 and Peers.chapters == revised_texts[..3]
    expect run.stdout.starts_with("1. 1.md: already published\n2. 2.md: UNCONFIRMED: ")
    expect run.stdout.lines()[1].ends_with(" {mark}")
    expect run.stdout.lines()[2..] == [
      "3. 3.md: canceled {mark}",
      "4. 4.md: canceled",
      "",
      "Published 3 of 4 chapters.",
      "The cutoff is chapter 2 (2.md).",
      "The service may have revised chapter 2. It's safe to run this again.",
    ]
  })
}

test "a correction doesn't replace a text that the service got after it listed its hashes" {
  with_book(live_book("# Two!", check_time: 10s), () => {
    Peers.next_statuses = [503]
    process = start_command("{live_command} --revise 2")
    wait(5s)
    Peers.chapters[1] = "# Deux"

    expect process.wait_for_exit(1m) == 1
    expect Peers.chapters == ["# One", "# Deux", "# Three"] and Peers.uploads == 2
    expect process.stdout().lines()[1]
      == "2. 2.md: FAILED: the upload failed after 2 attempts: the service answered 412 {mark}"
  })
}

// A simulated run has no stream for its progress, so the warning is tested in test/.
test "without a hash for each chapter, nothing is replaced" {
  with_book(live_book("# Two!"), () => {
    two_hashes = json.encode([hash_of("# One"), hash_of("# Two")])
    Peers.fixed_listing =
      "\{\"chapters\": 3{each("", ", \"sha256\": {two_hashes}", `, "sha256": 7`)}}"
    Peers.tells = each(true, false)
    run = run_command("{live_command} --revise 2")

    expect run.exit_code == 1
    expect checked_files()[..2] == ["1.md", "2.md"] and Peers.conditions == [(1, none), (2, none)]
    expect run.stdout.contains(
      "2. 2.md: FAILED: the upload failed after 1 attempt: the service answered 409"
    )
    if Peers.tells {
      expect Peers.questions == 1 and run.stdout.contains("\nPublished 3 of 4 chapters.\n")
    } else {
      expect run.stdout.contains("\nPublished at least 1 of 4 chapters.\n")
    }
  })
}

test "a mistake in --revise stops it before anything is done" {
  with_book(live_book("# Two!"), () => {
    value = each(
      "0",
      "5",
      "2-5",
      "3-2",
      "2-",
      "1,2",
      "2.md",
      "",
      "-",
      "-2",
      "+2",
      "1-+2",
      " 2",
      "0-2",
      "1-2-3",
      "1--2",
      "2.0",
      "1_0",
      "9223372036854775808",
      "1-18446744073709551618",
    )
    run = run_command("{live_command} {each("", "--revise 2")} --revise {shlex.quote(value)}")
    expect_nothing_done(run)
    expect run.stderr.contains("--revise")
  })
}

test "an interrupt waits for the reply to a correction" {
  with_book(live_book("# Two!"), () => {
    set_uploads(:slow(20s))
    process = start_command("{live_command} --revise 2")
    wait(10s)
    process.signal(:int)

    expect process.wait_for_exit(15s) == 130 and Peers.chapters == revised_texts[..3]
    expect process.stdout() == """
      1. 1.md: already published
      2. 2.md: revised
      3. 3.md: unfinished {mark}
      4. 4.md: unfinished

      The run was interrupted.
      Published 3 of 4 chapters.
      Revised 1 chapter.

      """
  })
}

test "of two editors who correct a chapter at once, just one replaces it" {
  with_book(live_book("# Two!", check_time: 10s), () => {
    write_chapter("deux.md", "# Deux", check_time: 10s)
    lines: List<Text> = [live_command, live_command.replace("2.md", "deux.md")]
    runs = simulate(only: [], () => tasks.map(lines, line => run_command("{line} --revise 2")))

    winner = if Peers.chapters[1] == "# Two!" { 0 } else { 1 }
    expect Peers.chapters == ["# One", ["# Two!", "# Deux"][winner], "# Three", "# Four"]
    expect runs[winner].exit_code == 0 and runs[winner].stdout.contains(".md: revised\n")
    expect runs[1 - winner].exit_code == 1 and runs[1 - winner].stdout.contains("answered 412")
  })
}

test "whatever fails, just the named chapter is replaced, and the report is true of it" {
  with_book(live_book("# Two!", check_time: 1s), () => {
    write_file("3.md", "# Three!")
    run = simulate(() => run_command("{live_command} --revise 2 --attempts 2"))
    wait(1m)  // The service may still act on a call that was given up on.

    is_replaced = Peers.chapters == revised_texts[..3]
    expect is_replaced or Peers.chapters == live_texts
    if run.stdout.lines().first_where(line => line.starts_with("2. ")) is some(line) {
      reads_revised = line == "2. 2.md: revised"
      expect line.contains("UNCONFIRMED") or reads_revised == is_replaced
      expect run.stdout.contains("Revised 1 chapter.") == reads_revised
    }

    expect run_command("{live_command} --revise 2-3").exit_code == 0
    expect Peers.chapters == ["# One", "# Two!", "# Three!", "# Four"]
  })
}

// What README.md's table for a live book says of one chapter, if no earlier one has failed.
data Expected { status: Text, is_checked: Bool, is_uploaded: Bool }

// `live` has none for each number that's revised by the time this chapter is due.
fn expected_for(live: [Text?], index: Int, text: Str, is_named: Bool, rechecks: Bool) -> Expected {
  (status, is_checked, is_uploaded): (Text, Bool, Bool) = if index >= live.size {
    ("published", true, true)
  } else if live[index] == text {
    ("already published", rechecks, false)
  } else if live.find_where(other => other == text) is some(other) {
    ("FAILED: its text is published as chapter {other + 1}", false, false)
  } else if is_named {
    ("revised", true, true)
  } else {
    ("FAILED: it differs from the published text, and --revise doesn't name it", false, false)
  }

  if is_checked and not text.starts_with("#") {
    return Expected {
      status: "FAILED: the check `grep -q ^#` exited with code 1",
      is_checked,
      is_uploaded: false,
    }
  }

  Expected { status, is_checked, is_uploaded }
}

test "any edits to a live book go as a plain model says" (
  book: [Wording; 6],
  live_count: LiveCount,
  edits: [(Position, Wording)?; 3],
  ranges: [(Position, Position)?; 3],
  names_all: Bool,
  rechecks: Bool,
  more_jobs: Small,
  buffer: Small,
) {
  with_book(five_chapters, () => {
    live = book[..live_count].map(wording => Text(wording.text))
    var drafts = book[..5].map(wording => wording.text)
    for change in edits {
      if change is some((index, wording)) { drafts[index] = wording.text }
    }

    Peers.chapters = live
    for index, text in drafts { write_chapter("{index + 1}.md", text, 1s) }
    var line = "{live_command} 5.md --jobs {1 + more_jobs} --buffer {buffer}", named = Set<Int>()
    if rechecks { line.add(" --recheck") }
    if names_all { line.add(" --revise 1-5") }
    for range in ranges {
      (one, other) = range else continue
      line.add(" --revise {min(one, other) + 1}-{max(one, other) + 1}")
      for index in min(one, other)..=max(one, other) { named.add(index) }
    }

    run = run_command(line)

    var chapters = copy live, conditions = List<(Int, Text?)>(), is_cut_off = false
    var unrevised = live.map(text => some(text))
    for index, text in drafts {
      expected = expected_for(unrevised, index, text, names_all or named.has(index), rechecks)
      if index < live_count and live[index] != text and expected.is_checked {
        unrevised[index] = none
      }

      heading = "{index + 1}. {index + 1}.md: "
      ending: Text = if index < live_count { " {mark}" } else { "" }
      has_failed = expected.status.starts_with("FAILED")
      printed = run.stdout.lines()[index]
      was_checked = checked_files().has("{index + 1}.md")
      if is_cut_off {
        // It may have been checked, or have failed, before the earlier one did.
        expect printed == "{heading}canceled{ending}"
          or (has_failed and printed == "{heading}{expected.status}{ending}")
        expect expected.is_checked or not was_checked
        continue
      }

      expect printed == "{heading}{expected.status}{if has_failed { ending } else { "" }}"
      expect was_checked == expected.is_checked
      is_cut_off = has_failed
      if expected.is_uploaded {
        conditions.push((index + 1, live.get(index).map(replaced => tag_of(replaced))))
        if index < live_count { chapters[index] = text } else { chapters.push(text) }
      }
    }

    expect Peers.chapters == chapters and Peers.conditions == conditions
    expect run.exit_code == if is_cut_off { 1 } else { 0 }
    expect run.stdout.lines()[6] == "Published {min(chapters.size, 5)} of 5 chapters."

    revised = conditions.count(((_, tag)) => tag is not none)
    expect run.stdout.contains("Revised") == (revised > 0)
    expect revised == 0
      or run.stdout.lines()[7] == "Revised {revised.with_noun("chapter", "chapters")}."
  })
}

// ## Numbers from names

fn headings_to(count: Size) -> List<Text> { List.filled_by(count, index => "# {index + 1}") }

const eleven_chapters = Book { files: headings_to(11), prefix: "ch" }

test "a list in the shell's order is published by its names' numbers, and just once" {
  with_book(eleven_chapters, () => {
    names = [1, 10, 11, 2, 3, 4, 5, 6, 7, 8, 9].map(number => "ch{number}.md")
    run = run_command("{numbered_command} {names.join(" ")}")
    expect run.exit_code == 0 and Peers.chapters == headings_to(11)
    expect run.stdout.lines()[1] == "2. ch2.md: published"
    expect run.stdout.lines()[9] == "10. ch10.md: published"
    expect run.stdout.ends_with("\n\nPublished 11 of 11 chapters.\n")

    for list in [names.join(" "), names.reversed().join(" ")] {
      again = run_command("{numbered_command} {list}")
      expect again.exit_code == 0 and Exec.calls.size == 11 and Peers.uploads == 11
      expect again.stdout.lines()[..11].map(line => Text(line))
        == List.filled_by(11, index => "{index + 1}. ch{index + 1}.md: already published")
    }
  })
}

test "without --numbered, a chapter's number is its place, whatever its name" {
  with_book(eleven_chapters, () => {
    run = run_command("{grep_command} ch2.md ch1.md")
    expect run.exit_code == 0 and Peers.chapters == ["# 2", "# 1"]
    expect run.stdout.starts_with("1. ch2.md: published\n")
  })
}

test "the report is in the order of the numbers, and has each name as it was given" {
  with_book(eleven_chapters, () => {
    write_chapter("part1/003-the-39-steps.md", "# 3")
    write_chapter("./2.md", "# 2")
    write_chapter("part9/ch01.md", "# 1")
    run = run_command("{numbered_command} part1/003-the-39-steps.md ./2.md part9/ch01.md")
    expect run.exit_code == 0 and Peers.chapters == headings_to(3)
    expect run.stdout == """
      1. part9/ch01.md: published
      2. ./2.md: published
      3. part1/003-the-39-steps.md: published

      Published 3 of 3 chapters.

      """
  })
}

test "a failure cancels the higher numbers, wherever they are in the list" {
  with_book(eleven_chapters, () => {
    write_chapter("ch2.md", "Two")
    run = run_command("{numbered_command} ch3.md ch1.md ch2.md")
    expect run.exit_code == 1 and Peers.chapters == ["# 1"] and Peers.uploads == 1
    expect run.stdout == """
      1. ch1.md: published
      2. ch2.md: FAILED: the check `grep -q ^#` exited with code 1
      3. ch3.md: canceled

      Published 1 of 3 chapters.
      The cutoff is chapter 2 (ch2.md).

      """
  })
}

test "--revise names a chapter by the number in its name, and not by its place" {
  with_book(Book { ..eleven_chapters, live: headings_to(3) }, () => {
    write_chapter("ch3.md", "# 3!")
    line = "{numbered_command} ch3.md ch4.md ch1.md ch2.md"
    refused = run_command("{line} --revise 1")
    expect refused.exit_code == 1 and Peers.uploads == 0
    expect refused.stdout.lines()[2]
      == "3. ch3.md: FAILED: it differs from the published text, and --revise doesn't name it {mark}"

    run = run_command("{line} --revise 3")
    expect run.exit_code == 0 and Peers.chapters == ["# 1", "# 2", "# 3!", "# 4"]
    expect Peers.conditions == [(3, tag_of("# 3")), (4, none)]
    expect run.stdout == """
      1. ch1.md: already published
      2. ch2.md: already published
      3. ch3.md: revised
      4. ch4.md: published

      Published 4 of 4 chapters.
      Revised 1 chapter.

      """
  })
}

test "a mistake in the numbers stops it before anything is done" {
  with_book(eleven_chapters, () => {
    (list, message): (Str, Str) = each(
      ("ch1.md epilogue.md", "there's no number in the name of epilogue.md"),
      ("ch1.md 2/notes.md", "there's no number in the name of 2/notes.md"),
      ("ch00.md ch1.md", "the number in ch00.md is 0, or is too large"),
      ("18446744073709551617.md", "the number in 18446744073709551617.md is 0, or is too large"),
      ("ch1.md ch2.md ch02-old.md", "both ch2.md and ch02-old.md have the number 2"),
      ("ch2.md ch1.md ch2.md", "both ch2.md and ch2.md have the number 2"),
      ("ch4.md ch2.md --revise 5", "--revise names chapter 5, but the list ends at 4"),
      ("ch4.md ch2.md --revise 1", "--revise names chapter 1, which isn't in the list"),
      ("ch4.md ch2.md --revise 2-4", "--revise names chapter 3, which isn't in the list"),
    )
    run = run_command("{numbered_command} {list}")
    expect_nothing_done(run)
    expect run.stderr == "deliver: {message}\n"
  })
}

test "a chapter that would leave a gap is neither checked nor sent, until the gap is filled" {
  with_book(eleven_chapters, () => {
    run = run_command("{numbered_command} ch5.md ch4.md ch2.md ch1.md")
    expect run.exit_code == 1 and Peers.uploads == 2 and not checked_files().has("ch4.md")
    expect run.stdout == """
      1. ch1.md: published
      2. ch2.md: published
      4. ch4.md: FAILED: chapter 3 isn't in the list, and isn't published
      5. ch5.md: canceled

      Published 2 of 4 chapters.
      The cutoff is chapter 4 (ch4.md).

      """

    again = run_command("{numbered_command} ch5.md ch4.md ch3.md")
    expect again.exit_code == 0 and Peers.chapters == headings_to(5)
    expect again.stdout.ends_with("5. ch5.md: published\n\nPublished 3 of 3 chapters.\n")
  })
}

test "a list can start after the live chapters, if the service says how many it has" {
  with_book(Book { ..eleven_chapters, live: headings_to(4) }, () => {
    Peers.lists_hashes = each(true, false)
    Peers.tells = each(true, false)
    run = run_command("{numbered_command} ch5.md")
    if Peers.tells {
      expect run.exit_code == 0 and Peers.chapters == headings_to(5)
      expect run.stdout == "5. ch5.md: published\n\nPublished 1 of 1 chapter.\n"
    } else {
      expect run.exit_code == 1 and Peers.uploads == 0
      expect run.stdout.starts_with(
        "5. ch5.md: FAILED: chapter 1 isn't in the list, and the service didn't say that it has it\n"
      )
    }
  })
}

test "one file isn't published under two names' numbers, whenever they're linked" {
  with_book(Book { ..eleven_chapters, live: headings_to(4) }, () => {
    write_chapter("six-6.md", "# 6", check_time: 10s)
    line = "{numbered_command} --jobs 1 ch7.md six-6.md ch5.md"
    process = start_command(line)
    wait(5s)
    remove_file("ch7.md")
    file_details.make_symlink("ch5.md", at: "ch7.md")

    expect process.wait_for_exit(1m) == 1 and Peers.chapters == headings_to(6)
    expect process.stdout().contains("7. ch7.md: FAILED: it's the same file as chapter 5\n")
    expect run_command(line).exit_code == 2 and Peers.uploads == 2
  })
}

// The chapters with a lower `place` come earlier in the list.
data Entry { place: Small, zeros: Small, is_left_out: Bool, is_edited: Bool, is_named: Bool }

test "any part of a book, in any order, goes as a plain model says" (
  entries: [Entry; 6],
  live_count: LiveCount,
  more_jobs: Small,
  buffer: Small,
) {
  with_book(five_chapters, () => {
    var words = List<(Int, Text)>(), lines = List<Text>(), chapters = headings_to(live_count)
    var is_cut_off = false, uploads = 0
    Peers.chapters = chapters
    for index, entry in entries {
      if entry.is_left_out { continue }

      number = index + 1
      name = "part{entry.place}/ch{"0".repeat(entry.zeros)}{number}-{entry.place}.md"
      text = "# {number}{if entry.is_edited { "!" } else { "" }}"
      write_chapter(name, text)
      words.push((entry.place, if entry.is_named { "{name} --revise {number}" } else { name }))
      if is_cut_off { continue }

      status = if number > chapters.size + 1 {
        "FAILED: chapter {chapters.size + 1} isn't in the list"
      } else if number > live_count {
        chapters.push(text)
        uploads += 1
        "published"
      } else if not entry.is_edited {
        "already published"
      } else if entry.is_named {
        chapters[index] = text
        uploads += 1
        "revised"
      } else {
        "FAILED: it differs"
      }

      lines.push("{number}. {name}: {status}")
      is_cut_off = status.starts_with("FAILED")
    }

    list = words.sorted_by(word => word.0).map(word => word.1).join(" ")
    run = run_command("{numbered_command} --jobs {1 + more_jobs} --buffer {buffer} {list}")
    expect Peers.chapters == chapters and Peers.uploads == uploads
    expect run.exit_code == if words.is_empty() { 2 } else if is_cut_off { 1 } else { 0 }
    for index, line in lines { expect run.stdout.lines()[index].starts_with(line) }

    live = entries[..chapters.size].count(entry => not entry.is_left_out)
    expect words.is_empty() or run.stdout.contains("\nPublished {live} of {words.size} chapter")
  })
}

// ## Texts that move to another number

const insertion_command = "{numbered_command} ch1.md ch2.md ch3.md ch4.md ch5.md ch6.md ch7.md"

fn lettered(letters: Str) -> List<Text> { letters.char_list().map(letter => "# {letter}") }

// The service has a chapter for each letter of `live`, and ch1.md and so on hold those of `files`.
fn lettered_book(live: Str, files: Str) -> Book {
  Book { live: lettered(live), files: lettered(files), prefix: "ch" }
}

const insertion = lettered_book("ABCDEF", "ANBCDEF")

test "one run inserts a chapter, and the same command then does nothing" {
  with_book(insertion, () => {
    script_grep("ch2.md", each(0s, 1s))
    list = insertion_command.replace("--numbered", each("--numbered", ""))
    line = "{list} --revise 2-7 {each("", "-j 1 --buffer 0")}"
    run = run_command(line)
    expect run.stdout == """
      1. ch1.md: already published
      2. ch2.md: revised
      3. ch3.md: revised
      4. ch4.md: revised
      5. ch5.md: revised
      6. ch6.md: revised
      7. ch7.md: published

      Published 7 of 7 chapters.
      Revised 5 chapters.

      """
    expect run.exit_code == 0 and Peers.chapters == lettered("ANBCDEF")

    expect run_command(line).exit_code == 0
    expect checked_files() == List.filled_by(6, index => "ch{index + 2}.md")
    replaced = lettered("BCDEF")
    expect Peers.conditions
      == List.filled_by(6, index => (index + 2, replaced.get(index).map(text => tag_of(text))))
  })
}

test "an insertion that a check cuts off is finished by one more run" {
  with_book(insertion, () => {
    script_grep("ch4.md", 0s, code: 1)
    run = run_command("{insertion_command} --revise 2-7")
    expect run.exit_code == 1 and Peers.chapters == lettered("ANBDEF")
    expect run.stdout.lines()[3..] == [
      "4. ch4.md: FAILED: the check `grep -q ^#` exited with code 1 {mark}",
      "5. ch5.md: canceled {mark}",
      "6. ch6.md: canceled {mark}",
      "7. ch7.md: canceled",
      "",
      "Published 6 of 7 chapters.",
      "Revised 2 chapters.",
      "The cutoff is chapter 4 (ch4.md).",
    ]

    script_grep("ch4.md", 0s)
    again = run_command("{insertion_command} --revise 2-7")
    expect again.exit_code == 0 and Peers.chapters == lettered("ANBCDEF")
    expect again.stdout.ends_with("\nRevised 3 chapters.\n")
  })
}

test "a moved text that --revise doesn't name has changed, once its old number is revised" {
  with_book(insertion, () => {
    run = run_command("{insertion_command} --revise 2")
    expect run.exit_code == 1 and Peers.chapters == lettered("ANCDEF")
    expect checked_files() == ["ch2.md"]
    expect run.stdout.lines()[1..4] == [
      "2. ch2.md: revised",
      "3. ch3.md: FAILED: it differs from the published text, and --revise doesn't name it {mark}",
      "4. ch4.md: canceled {mark}",
    ]
  })
}

type Setback = bad_check | lost_reply | interrupt

test "a chapter is canceled or unfinished if a correction that it depends on gets no receipt" {
  // With a receipt, chapter 3 would be revised, fail its check, be changed or be misplaced.
  with_book(lettered_book(each("ABCDEF", "ABCDBF"), "ANBCDEF"), () => {
    script_grep("ch3.md", 0s, code: each(0, 1))
    setback = each(Setback.all)
    script_grep("ch2.md", 10s, code: Int(setback is :bad_check))
    if setback is :lost_reply { Peers.next_statuses = [0] }
    process = start_command("{insertion_command} --revise {each("2-7", "2")} --attempts 1")
    wait(5s)
    if setback is :interrupt { process.signal(:int) }

    (code, second, third): (Int, Str, Str) = match setback {
      :bad_check => (1, "FAILED", "canceled")
      :lost_reply => (3, "UNCONFIRMED", "canceled")
      :interrupt => (130, "unfinished", "unfinished")
    }

    expect process.wait_for_exit(1m) == code
    expect process.stdout().lines()[1].starts_with("2. ch2.md: {second}")
    expect process.stdout().lines()[2] == "3. ch3.md: {third} {mark}"
    expect not process.stdout().contains("moved back")
  })
}

test "a text is misplaced under the lowest number that isn't revised before it's due" {
  (live, drafts, number, other, uploads): (Str, Str, Int, Int, Int) = each(
    ("ABCDEF", "ABB", 3, 2, 0),
    ("ABCDEF", "ACB", 2, 3, 0),
    ("ABCBBF", "ANB", 3, 4, 1),
    ("BBCDEF", "NBB", 3, 2, 1),
  )
  with_book(lettered_book(live, drafts), () => {
    run = run_command("{numbered_command} ch1.md ch2.md ch3.md --revise 1-3")
    expect run.exit_code == 1 and Peers.uploads == uploads and Exec.calls.size == uploads
    expect run.stdout.lines()[number - 1]
      == "{number}. ch{number}.md: FAILED: its text is published as chapter {other} {mark}"
  })
}

test "any chapters are inserted in one run, which takes no longer than a new book would" (
  places: [Position?; 3],
  durations: [Seconds; 7],
  more_jobs: Small,
  buffer: Small,
) {
  var drafts = "ABCD"
  for index, place in places {
    if place is some(at) { drafts.insert(at, ["X", "Y", "Z"][index]) }
  }

  with_book(lettered_book("ABCD", drafts), () => {
    check_times = durations[..drafts.size].map(steps => 5 * steps)
    for index, seconds in check_times { script_grep("ch{index + 1}.md", 1s * seconds) }
    list = List.filled_by(drafts.size, index => "ch{index + 1}.md").join(" ")
    options = "--recheck --revise 1-4 --jobs {1 + more_jobs} --buffer {buffer}"
    began = Clock.monotonic()
    run = run_command("{numbered_command} {options} {list}")
    expect run.exit_code == 0 and Peers.chapters == lettered(drafts)

    expected = 1s * seconds_to_end(check_times, [0; 7], 1 + more_jobs, buffer)
    expect expected <= Clock.monotonic() - began < expected + 1s
  })
}

// What one file holds, and how long its check takes.
data Move { wording: Wording, is_unnamed: Bool, seconds: Seconds }

test "however a run ends, a text that's said to be published as a chapter is still there" (
  book: [Wording; 4],
  moves: [Move; 4],
  lost_reply: Position?,
  interrupt_at: Seconds?,
  more_jobs: Small,
  buffer: Small,
) {
  with_book(five_chapters, () => {
    // Chapter 1 is always corrected, so that most runs replace something.
    Peers.chapters = ["# A"] + book.map(wording => Text(wording.text))
    write_chapter("ch1.md", "# New")
    var line = "{numbered_command} --attempts 1 -j {1 + more_jobs} --buffer {buffer}"
    for index, move in moves {
      write_chapter("ch{index + 2}.md", move.wording.text, 1s * move.seconds)
      line.add(" ch{index + 2}.md")
      if not move.is_unnamed { line.add(" --revise {index + 2}") }
    }

    if lost_reply is some(index) {
      lost = Behavior { response: :late(1s), path: "/books/tale/chapters/{index + 1}" }
      set_peer_behavior("press", lost, optional: true)
    }

    process = start_command("{line} ch1.md --revise 1")
    if interrupt_at is some(seconds) {
      wait(500ms + 1s * seconds)
      if process.exit_code() is none { process.signal(:int) }
    }

    expect process.wait_for_exit(2m) is not none
    wait(1m)  // The service may still act on a call that was given up on.
    lines = process.stdout().lines().filter(printed => printed.contains(".md: "))
    for index, move in moves {
      (_, some(rest)) = lines[index + 1].cut_text("published as chapter ") else continue
      expect rest.cut(' ').0.to_int() is some(other)
        and Peers.chapters[other - 1] == move.wording.text
        and Peers.conditions.all(((sent, _)) => sent != other)
    }
  })
}

test "whatever fails, an insertion leaves at most one text out, and one more run finishes it" {
  with_book(insertion, () => {
    line = "{insertion_command} --revise 2-7 --attempts 2"
    run = simulate(() => run_command(line))
    wait(1m)  // The service may still act on a call that was given up on.
    expect not run.stdout.contains("is published as")
    expect lettered("ABCDEF").count(text => not Peers.chapters.has(text)) <= 1

    expect run_command(line).exit_code == 0 and Peers.chapters == lettered("ANBCDEF")
  })
}

test "a renamed chapter isn't published again under its new number, but a listed copy is" {
  with_book(lettered_book("AB", "ABB"), () => {
    run = run_command("{numbered_command} ch1.md ch3.md {each("", "--revise 3")}")
    expect run.exit_code == 1 and Exec.calls.is_empty() and Peers.uploads == 0
    expect run.stdout == """
      1. ch1.md: already published
      3. ch3.md: FAILED: its text is published as chapter 2

      Published 1 of 2 chapters.
      The cutoff is chapter 3 (ch3.md).

      """

    expect run_command("{numbered_command} ch1.md ch2.md ch3.md").exit_code == 0
    expect Peers.chapters == lettered("ABB")
  })
}

test "a new number gets any text but one that's live under a number that the list leaves out" (
  book: [(Wording, Bool); 4],
  additions: [Wording; 2],
) {
  with_book(five_chapters, () => {
    Exec.register("spell", Script {})
    var line = "--book tale --check spell --numbered", chapters = List<Text>()
    for index, (wording, is_listed) in book[..] + additions.map(wording => (wording, true)) {
      chapters.push(wording.text)
      write_file("{index + 1}.md", wording.text)
      if is_listed { line.add(" {index + 1}.md") }
    }

    Peers.chapters = chapters[..4]
    run = run_command(line)

    fresh = additions.find_where(wording => book.has((wording, false))) else 2
    expect Peers.chapters == chapters[..4 + fresh] and Exec.calls.size == fresh
    expect run.exit_code == Int(fresh < 2)
    if additions.get(fresh) is some(wording) and book.find((wording, false)) is some(lowest) {
      expect run.stdout.contains(
        "{5 + fresh}.md: FAILED: its text is published as chapter {lowest + 1}\n"
      )
    }
  })
}

// ## Any timing, and any failure

data Plan { seconds: Seconds, luck: Small }

test "just the chapters before the first bad one are published" (
  plans: [Plan; 5],
  more_jobs: Small,
  buffer: Small,
) {
  with_book(five_chapters, () => {
    script_spell(plans.map(plan => (plan.seconds, if plan.luck == 4 { 1 } else { 0 })))
    run = run_command("{spell_command} --jobs {1 + more_jobs} --buffer {buffer}")

    good = plans.find_where(plan => plan.luck == 4) else 5
    expect Peers.chapters == texts[..good] and Peers.uploads == good
    expect run.exit_code == if good == 5 { 0 } else { 1 }
    expect good == 5 or run.stdout.contains("The cutoff is chapter {good + 1} ")
  })
}

type Stop = bad_check | refused_upload

test "nothing waits that could go ahead, and no later checker outlasts a failure" (
  durations: [Seconds; 5],
  upload_duration: Small,
  stop: (Position, Stop)?,
  more_jobs: Small,
  buffer: Small,
) {
  with_book(five_chapters, () => {
    // The times are in steps of 5 s, so that the program's own time can't hide one.
    check_times = durations.map(steps => 5 * steps)
    var plans = check_times.map(seconds => (seconds, 0))
    var upload_times = List.filled(5, 5 * upload_duration), needed = 5
    if stop is some((bad, kind)) {
      needed = bad + 1

      // A later chapter either ends at once, well or badly, or has to be stopped.
      for later in needed..5 { plans[later] = (1000 * check_times[later], later % 2) }
      match kind {
        :bad_check => (plans[bad], upload_times[bad]) = ((check_times[bad], 1), 0)
        :refused_upload => Peers.chapters = texts[..bad] + ["another text"]
      }
    }

    Peers.lists_hashes = false
    script_spell(plans)
    set_uploads(:slow(5s * upload_duration), optional: true)
    began = Clock.monotonic()
    run = run_command(
      "{spell_command} --jobs {1 + more_jobs} --buffer {buffer} --check-timeout 24h"
    )

    expected = 1s * seconds_to_end(check_times[..needed], upload_times, 1 + more_jobs, buffer)
    expect expected <= Clock.monotonic() - began < expected + 1s
    expect run.exit_code == if stop is none { 0 } else { 1 }
    expect stop is none or run.stdout.contains("The cutoff is chapter {needed} ")
  })
}

type Mishap = edited | fails_check | missing
type Trouble = refuses_uploads | loses_replies | is_down | is_flaky

test "whatever earlier runs published, and however this one ends, the report is true" (
  live_count: LiveCount,
  mishaps: [(Position, Mishap)?; 2],
  tells: Bool,
  lists_hashes: Bool,
  trouble: Trouble?,
  interrupt_at: Seconds?,
) {
  with_book(five_chapters, () => {
    Peers.chapters = (texts + ["six"])[..live_count]
    Peers.tells = tells
    Peers.lists_hashes = lists_hashes
    var plans = List.filled(5, (1, 0))
    for mishap in mishaps {
      (index, kind) = mishap else continue
      match kind {
        :edited => write_file("{index + 1}.md", "edited")
        :fails_check => plans[index] = (1, 1)
        :missing => if read_file("{index + 1}.md") is not none { remove_file("{index + 1}.md") }
      }
    }

    script_spell(plans)
    match trouble {
      some(:refuses_uploads) => set_uploads(:status(403), optional: true)
      some(:loses_replies) => set_uploads(:slow(3s), optional: true)
      some(:is_down) => set_peer("press", :down, optional: true)
      some(:is_flaky) => set_peer("press", :flaky(50), optional: true)
      none => {}
    }

    process = start_command("{spell_command} --jobs 1 --attempts 2 --upload-timeout 2s")
    if interrupt_at is some(seconds) {
      wait(500ms + 1s * seconds)
      if process.exit_code() is none { process.signal(:int) }
    }

    expect process.wait_for_exit(1m) is not none
    wait(1m)  // The service may still act on a call that was given up on.
    expect_true_report(process.stdout(), live_count)

    // A report can't get by on "at least" when the service would have told.
    if tells and trouble is not some(:is_down | :is_flaky) {
      expect not process.stdout().contains("at least")
    }
  })
}

test "whatever fails, the report is true, and another run publishes the rest" {
  with_book(five_chapters, () => {
    live_count = each(0, 4)
    Peers.chapters = texts[..live_count]
    Peers.lists_hashes = false
    script_spell([(2, 0), (1, 0), (0, 0), (0, 1), (0, 0)])
    run = simulate(() => run_command("{spell_command} --buffer 2 --attempts 2"))
    wait(1m)  // The service may still act on a call that was given up on.
    if run.stdout == "" {
      // A fault hit the report itself, killed the program, or stopped it before it had begun.
      was_lost = run.stderr.contains("the report was lost")
      expect match run.exit_code {
        4 => was_lost
        137 => true
        143 => was_lost or Peers.uploads == 0
        else => false
      }
    } else {
      expect_true_report(run.stdout, live_count)
    }

    expect run_command(spell_command).exit_code == 1
      and Peers.chapters == texts[..max(live_count, 3)]
  })
}

test "two editors can deliver the same book at once, to a flaky service" {
  with_book(five_chapters, () => {
    Exec.register("spell", Script {})
    set_peer("press", :flaky(30))
    runs = simulate(only: [], () => tasks.map_index(2, _ => run_command(spell_command)))
    for run in runs { expect run.exit_code != 0 or Peers.chapters == texts }

    set_peer("press", :ok)
    expect run_command(spell_command).exit_code == 0 and Peers.chapters == texts
  })
}
