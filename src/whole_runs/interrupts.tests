// Winding down after Ctrl-C or another signal.
import exec { Script }
import unix
import server/scenarios { Peers, start_command, wait }
import ./harness { expect_true_report, five_chapters, script_spell, spell_command, with_book }
import ./press { Press, set_uploads }

with scenarios
with Peers = Press {}

test "an interrupt stops the checkers, and lets the upload that's under way finish" {
  with_book(five_chapters, () => {
    script_spell([(1, 0), (1, 0), (50, 0), (2, 1), (1, 0)])
    set_uploads(:slow(20s))
    process = start_command(spell_command)
    wait(10s)
    (signal, code) =
      each((unix.SignalKind.int, 130), (unix.SignalKind.term, 143), (unix.SignalKind.hup, 129))
    process.signal(signal)

    expect process.wait_for_exit(15s) == code and Peers.chapters == ["one"]
    expect process.stdout() == """
      1. 1.md: published
      2. 2.md: unfinished
      3. 3.md: unfinished
      4. 4.md: FAILED: the check `spell` exited with code 1
          checked
      5. 5.md: canceled

      The run was interrupted.
      Published 1 of 5 chapters.
      The cutoff is chapter 4 (4.md).

      """
  })
}

test "an interrupt waits for a reply for as long as --upload-timeout allows" {
  with_book(five_chapters, () => {
    Exec.register("spell", Script {})
    set_uploads(:slow(9m))
    process = start_command("{spell_command} --upload-timeout 10m")
    wait(1s)
    process.signal(:int)

    expect process.wait_for_exit(10m) == 130 and Peers.chapters == ["one"]
    expect process.stdout().starts_with("1. 1.md: published\n2. 2.md: unfinished\n")
  })
}

test "a second Ctrl-C ends it at once" {
  with_book(five_chapters, () => {
    Exec.register("spell", Script {})
    set_uploads(:stall)
    process = start_command(spell_command)
    for _ in 0..2 {
      wait(1s)
      process.signal(:int)
    }

    expect process.wait_for_exit(100ms) == 130 and process.stdout() == ""
  })
}

test "an upload isn't retried after an interrupt" {
  with_book(five_chapters, () => {
    Exec.register("spell", Script {})
    set_uploads(:stall)
    process = start_command(spell_command)
    wait(10s)
    process.signal(:int)

    expect process.wait_for_exit(25s) == 130
    expect process.stdout().starts_with("1. 1.md: UNCONFIRMED: the upload failed after 1 attempt: ")
  })
}

test "whenever it's interrupted, the report is true" {
  with_book(five_chapters, () => {
    script_spell([(2, 0), (1, 0), (3, 0), (1, 0), (1, 0)])
    set_uploads(:slow(1s), optional: true)  // An early interrupt comes before any upload.
    process = start_command("{spell_command} --buffer 2")
    wait(500ms * each(1..14))
    process.signal(:int)

    expect process.wait_for_exit(2s) == 130 and not process.stdout().contains("cutoff")
    wait(5s)
    expect process.stdout().contains("Published {Peers.chapters.size} of 5")
    expect_true_report(process.stdout())
  })
}

test "an interrupt just as the delivery ends doesn't lose the report" {
  with_book(five_chapters, () => {
    script_spell([(1, 0), (1, 1)])
    process = start_command("--book tale --check spell 1.md 2.md")
    wait(1s + 1ms * each(0..40))
    if process.exit_code() is none { process.signal(:int) }

    expect process.wait_for_exit(3s) is some(1 | 130)
    expect process.stdout().contains("Published {Peers.chapters.size} of 2 chapters.")
  })
}
