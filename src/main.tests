// These tests run the real main against a fake service and fake checkers, in simulated time.
import codec
import exec { Script }
import json
import sha256
import server/scenarios {
  CommandResult, FakeResponse, PeerRequest, Peers, peer_address, run_command, set_peer, write_file,
}

with scenarios

// ## The fake service

shared type Press { chapters: List<Text> = [], uploads: Int = 0 }

Press is Peers {
  fn respond(edit self, request: PeerRequest) -> FakeResponse {
    if request.header("authorization") != "Bearer placeholder" {
      return FakeResponse { status: 401 }
    }

    ["PUT", "books", "tale", "chapters", digits] = request.route
      else return FakeResponse { status: 404 }

    number = digits.to_int() else return FakeResponse { status: 404 }
    expect 1 <= number <= @chapters.size + 1  // No chapter is ever sent before its turn.
    @uploads += 1
    is_new = number > @chapters.size
    if is_new { @chapters.push(request.body) }
    if @chapters[number - 1] != request.body {
      return FakeResponse { status: 409, body: "a different text is published" }
    }

    body = json.object().put("sha256", codec.hex(sha256.sha256(request.body))).finish()
    FakeResponse { status: if is_new { 201 } else { 200 }, body }
  }
}

with Peers = Press {}

// ## A book of five chapters

const command = "--book tale --check spell 1.md 2.md 3.md 4.md 5.md"
const texts: List<Text> = ["one", "two", "three", "four", "five"]

fn with_book(scene: fn()) {
  variables: [Str] = ["PUBLISH_URL={peer_address("press")}", "PUBLISH_TOKEN=placeholder"]
  scenarios.run(main, autostart: false, settings: variables, () => {
    for index, text in texts { write_file("{index + 1}.md", text) }
    scene()
  })
}

// Gives each chapter's check a number of seconds to take, and an exit code.
fn script_checks(plans: [(Int, Int)]) {
  for index, (seconds, code) in plans {
    script = Script { code, steps: [:sleep(1s * seconds), :stdout("checked\n")] }
    Exec.register("spell", script, ["{index + 1}.md"])
  }
}

// ## Tests

test "chapters are checked together, and published in reading order" {
  with_book(() => {
    script_checks([(50, 0), (40, 0), (30, 0), (20, 0), (10, 0)])
    began = Clock.monotonic()
    run = run_command("{command} --jobs 5")
    expect Clock.monotonic() - began < 55s
    expect run.exit_code == 0 and run.stdout.ends_with("Published 5 of 5 chapters.\n")
    expect Peers.chapters == texts and Peers.uploads == 5
  })
}

test "a failure stops the later checkers, and the earlier chapters still finish" {
  with_book(() => {
    script_checks([(20, 0), (10, 0), (5, 1), (50, 0), (1, 0)])
    began = Clock.monotonic()
    run = run_command("{command} --jobs 5")
    expect Clock.monotonic() - began < 25s and Exec.signals.has(:term)
    expect run.exit_code == 1 and Peers.chapters == ["one", "two"]
    expect run.stdout == """
      1. 1.md: published
      2. 2.md: published
      3. 3.md: FAILED: the check `spell` exited with code 1
          checked
      4. 4.md: canceled
      5. 5.md: canceled

      Published 2 of 5 chapters.
      The cutoff is chapter 3 (3.md).

      """
  })
}

test "a mistake in the command line stops it before anything is checked" {
  with_book(() => {
    run = run_command(
      each(
        "--book tale --check spell",
        "--book tale 1.md",
        "--book .. --check spell 1.md",
        "{command} ./2.md",
        "{command} --check \"spell 'en\"",
        "{command} --jobs 0",
        "{command} --buffer=-1",
        "{command} --attempts 0",
        "{command} --check-timeout 0s",
        "PUBLISH_URL=nowhere {command}",
        "PUBLISH_TOKEN= {command}",
      )
    )
    expect run.exit_code == 2 and run.stdout == "" and run.stderr != ""
    expect Exec.calls.is_empty() and Peers.uploads == 0
  })
}
