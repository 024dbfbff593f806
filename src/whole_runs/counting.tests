// Counting what earlier runs published, with a service that lists no hashes or doesn't answer.
import server/scenarios {
  Behavior, Peers, run_command, set_peer, set_peer_behavior, start_command, wait,
}
import ./harness { Book, grep_command, with_book }
import ./press { Press, set_uploads }

with scenarios
with Peers = Press {}

const serial_command = "{grep_command} 1.md 2.md 3.md"

const serial = Book {
  live: ["# One", "# Two"],
  files: ["# One", "# Two", "# Three"],
  lists_hashes: false,
}

test "published chapters still count when one of them has been edited" {
  with_book(Book { ..serial, files: ["# One!", "# Two", "# Three"] }, () => {
    run = run_command(serial_command)
    expect run.exit_code == 1 and Peers.chapters == ["# One", "# Two"]
    expect run.stdout == """
      1. 1.md: FAILED: the upload failed after 1 attempt: the service answered 409 (an earlier run published this number)
          a different text is published under this number
      2. 2.md: canceled (an earlier run published this number)
      3. 3.md: canceled

      Published 2 of 3 chapters.
      The cutoff is chapter 1 (1.md).

      """
  })
}

test "a published chapter still counts when it fails a check" {
  with_book(Book { ..serial, files: ["# One", "Two", "# Three"] }, () => {
    run = run_command(serial_command)
    expect run.exit_code == 1
    expect run.stdout == """
      1. 1.md: already published
      2. 2.md: FAILED: the check `grep -q ^#` exited with code 1 (an earlier run published this number)
      3. 3.md: canceled

      Published 2 of 3 chapters.
      The cutoff is chapter 2 (2.md).

      """
  })
}

test "published chapters still count after an interrupt" {
  with_book(Book { ..serial, check_time: 50s }, () => {
    process = start_command(serial_command)
    wait(10s)
    process.signal(:int)

    expect process.wait_for_exit(3s) == 130
    expect process.stdout() == """
      1. 1.md: unfinished (an earlier run published this number)
      2. 2.md: unfinished (an earlier run published this number)
      3. 3.md: unfinished

      The run was interrupted.
      Published 2 of 3 chapters.

      """
  })
}

test "the count says \"at least\" when the service is down" {
  with_book(serial, () => {
    set_peer("press", :down)
    run = run_command("{serial_command} --attempts 1")
    expect run.exit_code == 1 and not run.stdout.contains("an earlier run")
    expect run.stdout.starts_with("1. 1.md: FAILED: the upload failed after 1 attempt: ")
    expect run.stdout.cut('\n').1 == """
      2. 2.md: canceled
      3. 3.md: canceled

      Published at least 0 of 3 chapters.
      The service didn't say what it already has.
      The cutoff is chapter 1 (1.md).

      """
  })
}

test "a chapter that was already live doesn't read as new after a retry" {
  with_book(serial, () => {
    set_uploads(:stall)
    process = start_command(serial_command)
    wait(10s)
    set_uploads(:ok)

    expect process.wait_for_exit(1m) == 0
    expect process.stdout().starts_with("""
      1. 1.md: already published
      2. 2.md: already published
      3. 3.md: published
      """)
  })
}

test "a service that won't say what it has still gets the book" {
  with_book(serial, () => {
    Peers.tells = false
    run = run_command(serial_command)
    expect run.exit_code == 0 and Peers.chapters == ["# One", "# Two", "# Three"]
    expect run.stdout.ends_with("3. 3.md: published\n\nPublished 3 of 3 chapters.\n")
  })
}

test "only the listed chapters are counted" {
  with_book(Book { ..serial, files: ["One", "# Two", "# Three"] }, () => {
    Peers.chapters.append(["# Three", "# Four", "# Five"])
    run = run_command(serial_command)
    expect run.exit_code == 1
    expect run.stdout == """
      1. 1.md: FAILED: the check `grep -q ^#` exited with code 1 (an earlier run published this number)
      2. 2.md: canceled (an earlier run published this number)
      3. 3.md: canceled (an earlier run published this number)

      Published 3 of 3 chapters.
      The cutoff is chapter 1 (1.md).

      """
  })
}

test "a book that the service has never heard of has an exact count" {
  with_book(Book { ..serial, files: ["# One", "Two", "# Three"] }, () => {
    Peers.chapters = []
    expect run_command(serial_command).stdout == """
      1. 1.md: published
      2. 2.md: FAILED: the check `grep -q ^#` exited with code 1
      3. 3.md: canceled

      Published 1 of 3 chapters.
      The cutoff is chapter 2 (2.md).

      """
  })
}

test "a question that's never answered takes no more than an upload may" {
  with_book(Book { ..serial, files: ["# One", "# Two", "Three"] }, () => {
    Peers.telling_time = 10m
    process = start_command("{serial_command} --attempts 3 --upload-timeout 10s")
    wait(29s)
    expect Exec.calls.is_empty()  // The checks wait for it.

    // That's 30 s for the attempts, and up to 1.5 s between them.
    expect process.wait_for_exit(3s) == 1 and Peers.questions == 3
    expect process.stdout() == """
      1. 1.md: already published
      2. 2.md: already published
      3. 3.md: FAILED: the check `grep -q ^#` exited with code 1

      Published at least 2 of 3 chapters.
      The service didn't say what it already has.
      The cutoff is chapter 3 (3.md).

      """
  })
}

test "an interrupt doesn't wait for the service to say what it has" {
  with_book(serial, () => {
    // The interrupt comes either during an attempt or between two.
    busy = Behavior { response: :status(503), headers: [("retry-after", "60")] }
    set_peer_behavior("press", each(Behavior { response: :stall }, busy))
    process = start_command(serial_command)
    wait(10s)
    process.signal(:int)

    expect process.wait_for_exit(100ms) == 130 and Exec.calls.is_empty()
    expect process.stdout().ends_with("""
      The run was interrupted.
      Published at least 0 of 3 chapters.
      The service didn't say what it already has.

      """)
  })
}

test "an upload whose reply is lost isn't taken for an earlier run's" {
  with_book(serial, () => {
    Peers.chapters = []
    set_peer("press", :slow(5s))
    set_uploads(:late(0s))
    run = run_command("{serial_command} --attempts 1")
    expect run.exit_code == 3 and Peers.chapters == ["# One"]
    expect run.stdout.starts_with("1. 1.md: UNCONFIRMED: ") and not run.stdout.contains("earlier")
    expect run.stdout.contains("Published 0 of 3 chapters.")
  })
}
