// Uploads that get no receipt, and whether they read FAILED or UNCONFIRMED.
import exec { Script }
import server/scenarios { Peers, run_command, set_peer, wait }
import ./harness { five_chapters, spell_command, with_book }
import ./press { Press, set_uploads }

with scenarios
with Peers = Press {}

test "by default an upload is tried 5 times, for 30 s each" {
  with_book(five_chapters, () => {
    Exec.register("spell", Script {})
    set_uploads(:stall)
    began = Clock.monotonic()
    expect run_command(spell_command).stdout.contains("the upload failed after 5 attempts: ")
    expect 150s <= Clock.monotonic() - began < 158s
  })
}

test "a chapter whose replies are all too late is reported as unconfirmed" {
  with_book(five_chapters, () => {
    Exec.register("spell", Script {})
    set_peer("press", :slow(3s))
    run = run_command("{spell_command} --upload-timeout 2s --attempts 2")
    expect run.exit_code == 3 and run.stdout.starts_with("1. 1.md: UNCONFIRMED: ")
    wait(5s)
    expect Peers.chapters == ["one"] and Peers.uploads == 2
  })
}

test "an upload that ends in a 409 has failed, whatever came before" {
  with_book(five_chapters, () => {
    Exec.register("spell", Script {})
    Peers.chapters = ["another one"]
    Peers.lists_hashes = false
    Peers.next_statuses = [503]
    run = run_command("--book tale --check spell 1.md 2.md")
    expect run.exit_code == 1
    expect run.stdout == """
      1. 1.md: FAILED: the upload failed after 2 attempts: the service answered 409 (an earlier run published this number)
          a different text is published under this number
      2. 2.md: canceled

      Published 1 of 2 chapters.
      The cutoff is chapter 1 (1.md).

      """
  })
}

test "any other refusal after a lost reply is reported as unconfirmed" {
  with_book(five_chapters, () => {
    Exec.register("spell", Script {})
    Peers.next_statuses = [0, 401]
    run = run_command("--book tale --check spell 1.md 2.md")
    expect run.exit_code == 3 and Peers.chapters == ["one"]
    expect run.stdout.starts_with(
      "1. 1.md: UNCONFIRMED: the upload failed after 2 attempts: the service answered 401\n"
    )
  })
}
