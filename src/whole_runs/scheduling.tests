// Reading order, --jobs, the buffer and the cutoff.
import server/scenarios { Peers, run_command, start_command, wait, write_file }
import ./harness {
  Position, Seconds, Small, five_chapters, script_spell, seconds_to_end, spell_command, texts,
  with_book,
}
import ./press { Press, set_uploads }

with scenarios
with Peers = Press {}

test "chapters are checked together, and published in reading order" {
  with_book(five_chapters, () => {
    script_spell([(50, 0), (40, 0), (30, 0), (20, 0), (10, 0)])
    began = Clock.monotonic()
    run = run_command("{spell_command} --jobs 5")
    expect Clock.monotonic() - began < 55s
    expect run.exit_code == 0 and run.stdout.ends_with("Published 5 of 5 chapters.\n")
    expect Peers.chapters == texts and Peers.uploads == 5
  })
}

test "a failure stops the later checkers, and the earlier chapters still finish" {
  with_book(five_chapters, () => {
    script_spell([(20, 0), (10, 0), (5, 1), (50, 0), (1, 0)])
    began = Clock.monotonic()
    run = run_command("{spell_command} --jobs 5")
    expect Clock.monotonic() - began < 25s and Exec.signals.has(:term)
    expect run.exit_code == 1 and Peers.chapters == ["one", "two"]
    expect run.stdout == """
      1. 1.md: published
      2. 2.md: published
      3. 3.md: FAILED: the check `spell` exited with code 1
          checked
      4. 4.md: canceled
      5. 5.md: canceled

      Published 2 of 5 chapters.
      The cutoff is chapter 3 (3.md).

      """
  })
}

test "an earlier chapter that then times out becomes the cutoff" {
  with_book(five_chapters, () => {
    script_spell([(30, 0), (1000, 0), (1, 0), (5, 1), (1, 0)])
    run = run_command("{spell_command} --check-timeout 40s")
    expect run.exit_code == 1 and Peers.chapters == ["one"]
    expect run.stdout == """
      1. 1.md: published
      2. 2.md: FAILED: the check `spell` timed out after 40s
      3. 3.md: canceled
      4. 4.md: FAILED: the check `spell` exited with code 1
          checked
      5. 5.md: canceled

      Published 1 of 5 chapters.
      The cutoff is chapter 2 (2.md).
      The cutoff moved back: it was chapter 4, until chapter 2 failed too.

      """
  })
}

test "a refused upload becomes the cutoff, and stops the later checkers" {
  with_book(five_chapters, () => {
    Peers.chapters = ["one", "another two"]
    Peers.lists_hashes = false
    script_spell([(10, 0), (10, 0), (50, 0), (5, 1), (1, 0)])
    began = Clock.monotonic()
    run = run_command(spell_command)
    expect Clock.monotonic() - began < 15s
    expect run.exit_code == 1 and Peers.chapters == ["one", "another two"]
    expect run.stdout.starts_with("""
      1. 1.md: already published
      2. 2.md: FAILED: the upload failed after 1 attempt: the service answered 409 (an earlier run published this number)
          a different text is published under this number
      3. 3.md: canceled
      """)
    expect run.stdout.ends_with("it was chapter 4, until chapter 2 failed too.\n")
  })
}

test "a full buffer holds back new checks, until the chapter that's due is published" {
  with_book(five_chapters, () => {
    buffer = each(0..4)
    script_spell([(50, 0), (1, 0), (1, 0), (1, 0), (1, 0)])
    process = start_command("{spell_command} --jobs {each(2, 5)} --buffer {buffer}")
    wait(45s)
    expect Exec.calls.size == 1 + buffer and Peers.uploads == 0
    expect process.wait_for_exit(15s) == 0 and Peers.chapters == texts
  })
}

test "no more chapters are checked at once than --jobs allows" {
  with_book(five_chapters, () => {
    script_spell(List.filled(5, (10, 0)))
    process = start_command("{spell_command} --jobs 2")
    wait(5s)
    for started in [2, 4, 5] {
      expect Exec.calls.size == started
      wait(10s)
    }

    expect process.exit_code() == 0
  })
}

test "by default 4 chapters are checked at once, for up to a minute, and 8 may get ahead" {
  with_book(five_chapters, () => {
    names = List.filled_by(12, index => "{index + 1}.md")
    for name in names { write_file(name, name) }
    script_spell([(1000, 0)] + List.filled(11, (10, 0)))
    process = start_command("--book tale --check spell {names.join(" ")}")
    wait(5s)
    expect Exec.calls.size == 4
    wait(50s)
    expect Exec.calls.size == 9
    expect process.wait_for_exit(6s) == 1 and process.stdout().contains("timed out after 60s")
  })
}

test "a check may take as long as its time limit allows" {
  with_book(five_chapters, () => {
    script_spell(List.filled(5, (86_000, 0)))
    process = start_command("{spell_command} --jobs 5 --check-timeout 24h")
    expect process.wait_for_exit(24h) == 0 and Peers.chapters == texts
  })
}

data Plan { seconds: Seconds, luck: Small }

test "just the chapters before the first bad one are published" (
  plans: [Plan; 5],
  more_jobs: Small,
  buffer: Small,
) {
  with_book(five_chapters, () => {
    script_spell(plans.map(plan => (plan.seconds, if plan.luck == 4 { 1 } else { 0 })))
    run = run_command("{spell_command} --jobs {1 + more_jobs} --buffer {buffer}")

    good = plans.find_where(plan => plan.luck == 4) else 5
    expect Peers.chapters == texts[..good] and Peers.uploads == good
    expect run.exit_code == if good == 5 { 0 } else { 1 }
    expect good == 5 or run.stdout.contains("The cutoff is chapter {good + 1} ")
  })
}

type Stop = bad_check | refused_upload

test "nothing waits that could go ahead, and no later checker outlasts a failure" (
  durations: [Seconds; 5],
  upload_duration: Small,
  stop: (Position, Stop)?,
  more_jobs: Small,
  buffer: Small,
) {
  with_book(five_chapters, () => {
    // The times are in steps of 5 s, so that the program's own time can't hide one.
    check_times = durations.map(steps => 5 * steps)
    var plans = check_times.map(seconds => (seconds, 0))
    var upload_times = List.filled(5, 5 * upload_duration), needed = 5
    if stop is some((bad, kind)) {
      needed = bad + 1

      // A later chapter either ends at once, well or badly, or has to be stopped.
      for later in needed..5 { plans[later] = (1000 * check_times[later], later % 2) }
      match kind {
        :bad_check => (plans[bad], upload_times[bad]) = ((check_times[bad], 1), 0)
        :refused_upload => Peers.chapters = texts[..bad] + ["another text"]
      }
    }

    Peers.lists_hashes = false
    script_spell(plans)
    set_uploads(:slow(5s * upload_duration), optional: true)
    began = Clock.monotonic()
    run = run_command(
      "{spell_command} --jobs {1 + more_jobs} --buffer {buffer} --check-timeout 24h"
    )

    expected = 1s * seconds_to_end(check_times[..needed], upload_times, 1 + more_jobs, buffer)
    expect expected <= Clock.monotonic() - began < expected + 1s
    expect run.exit_code == if stop is none { 0 } else { 1 }
    expect stop is none or run.stdout.contains("The cutoff is chapter {needed} ")
  })
}
