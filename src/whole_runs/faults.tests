// The report stays true, and another run finishes the book, whatever goes wrong.
import exec { Script }
import tasks
import server/scenarios {
  Peers, read_file, remove_file, run_command, set_peer, start_command, wait, write_file,
}
import ./harness {
  LiveCount, Position, Seconds, expect_true_report, five_chapters, script_spell, spell_command,
  texts, with_book,
}
import ./press { Press, set_uploads }

with scenarios
with Peers = Press {}

type Mishap = edited | fails_check | missing
type Trouble = refuses_uploads | loses_replies | is_down | is_flaky

test "whatever earlier runs published, and however this one ends, the report is true" (
  live_count: LiveCount,
  mishaps: [(Position, Mishap)?; 2],
  tells: Bool,
  lists_hashes: Bool,
  trouble: Trouble?,
  interrupt_at: Seconds?,
) {
  with_book(five_chapters, () => {
    Peers.chapters = (texts + ["six"])[..live_count]
    Peers.tells = tells
    Peers.lists_hashes = lists_hashes
    var plans = List.filled(5, (1, 0))
    for mishap in mishaps {
      (index, kind) = mishap else continue
      match kind {
        :edited => write_file("{index + 1}.md", "edited")
        :fails_check => plans[index] = (1, 1)
        :missing => if read_file("{index + 1}.md") is not none { remove_file("{index + 1}.md") }
      }
    }

    script_spell(plans)
    match trouble {
      some(:refuses_uploads) => set_uploads(:status(403), optional: true)
      some(:loses_replies) => set_uploads(:slow(3s), optional: true)
      some(:is_down) => set_peer("press", :down, optional: true)
      some(:is_flaky) => set_peer("press", :flaky(50), optional: true)
      none => {}
    }

    process = start_command("{spell_command} --jobs 1 --attempts 2 --upload-timeout 2s")
    if interrupt_at is some(seconds) {
      wait(500ms + 1s * seconds)
      if process.exit_code() is none { process.signal(:int) }
    }

    expect process.wait_for_exit(1m) is not none
    wait(1m)  // The service may still act on a call that was given up on.
    expect_true_report(process.stdout(), live_count)

    // A report can't get by on "at least" when the service would have told.
    if tells and trouble is not some(:is_down | :is_flaky) {
      expect not process.stdout().contains("at least")
    }
  })
}

test "whatever fails, the report is true, and another run publishes the rest" {
  with_book(five_chapters, () => {
    live_count = each(0, 4)
    Peers.chapters = texts[..live_count]
    Peers.lists_hashes = false
    script_spell([(2, 0), (1, 0), (0, 0), (0, 1), (0, 0)])
    run = simulate(() => run_command("{spell_command} --buffer 2 --attempts 2"))
    wait(1m)  // The service may still act on a call that was given up on.
    if run.stdout == "" {
      // A fault hit the report itself, killed the program, or stopped it before it had begun.
      was_lost = run.stderr.contains("the report was lost")
      expect match run.exit_code {
        4 => was_lost
        137 => true
        143 => was_lost or Peers.uploads == 0
        else => false
      }
    } else {
      expect_true_report(run.stdout, live_count)
    }

    expect run_command(spell_command).exit_code == 1
      and Peers.chapters == texts[..max(live_count, 3)]
  })
}

test "two editors can deliver the same book at once, to a flaky service" {
  with_book(five_chapters, () => {
    Exec.register("spell", Script {})
    set_peer("press", :flaky(30))
    runs = simulate(only: [], () => tasks.map_index(2, _ => run_command(spell_command)))
    for run in runs { expect run.exit_code != 0 or Peers.chapters == texts }

    set_peer("press", :ok)
    expect run_command(spell_command).exit_code == 0 and Peers.chapters == texts
  })
}
