import exec { FakeExec, FakeStreams, Script, Scripts }
import io
import system { FakeDisk }
import tasks
import unix { FakeProcess }
import ./chapter_file { Lookup, read_chapter }

fn disk_with_chapter() -> FakeDisk {
  var disk = FakeDisk.new()
  disk.files["book/one.md"] = copy "Once upon a time".bytes
  disk
}

with Exec, Scripts = FakeExec.new(), Net = FakeStreams.new(), Process = FakeProcess.new()
with Fs, Disk, FileInfo, FileControl = disk_with_chapter()

fn run_checks(file: Path = "book/one.md") -> List<u8> {
  checkers =
    ["spell --lang 'en GB'", "markup"].map(line => Checker.parse(line) catch _ { panic("invalid") })
  as_read = read_chapter(file, Lookup.of(file))
  Checks { checkers, timeout: 10s }.run(file, as_read)
  as_read.text
}

fn register(markup: Script) {
  Exec.register("spell", Script {})
  Exec.register("markup", markup)
}

test "each checker is given the file, after its own arguments" {
  register(Script { steps: [:stderr("a warning")] })
  expect run_checks() == "Once upon a time".bytes
  expect Exec.calls == [["spell", "--lang", "en GB", "book/one.md"], ["markup", "book/one.md"]]
}

test "the first checker that objects fails the chapter, with all that it printed" {
  Exec.register("spell", Script { code: 3, steps: [:stdout("teh\n"), :stderr("1 typo\n")] })
  expect run_checks() fails Failure {
    reason: "the check `spell --lang 'en GB'` exited with code 3",
    details: "teh\n1 typo\n",
    may_be_published: false,
    is_correction: false,
  }

  expect Exec.calls.size == 1
}

test "a checker that takes too long fails the chapter, even if it ignores SIGTERM" {
  register(Script { steps: [:sleep(1h)], ignores_signals: each(false, true) })
  began = Clock.monotonic()
  expect run_checks() fails Failure { reason: "the check `markup` timed out after 10s", .. }
  expect Clock.monotonic() - began < 13s
}

test "a checker that can't be started fails the chapter" {
  Exec.register("spell", Script {})
  expect run_checks() fails Failure {
    reason: "the check `markup` couldn't be started: no such file or folder",
    ..,
  }
}

test "a canceled check doesn't pass" {
  register(Script { steps: [:sleep(5s)] })
  expect tasks.limit_waits(1s, () => run_checks()) fails Failure {
    reason: "the check `markup` was stopped",
    ..,
  }

  expect Exec.signals.has(:term)
}

test "long output is cut between characters" {
  register(Script { code: 1, steps: [:stdout("x"), :stdout("é".repeat(9000))] })
  expect run_checks() fails failure
    and failure.details == "x{"é".repeat(4095)}\n(the rest of its output is left out)"
}

test "a chapter that's edited during its checks fails" {
  register(Script { steps: [:sleep(5s)] })
  expect tasks.all(
    () => run_checks(),
    () => {
      _ = tasks.sleep(1s)
      io.save("book/one.md", "Once upon a tiem") catch _ { panic("the fake disk has room") }
    },
  ) fails Failure { reason: "it changed while it was being checked", .. }
}

test "a chapter fails even if the edit was undone, since a checker may have read it" {
  register(Script { steps: [:sleep(5s)] })
  expect tasks.all(
    () => run_checks(),
    () => for text in ["Once upon a tiem", "Once upon a time"] {
      _ = tasks.sleep(1s)
      io.open_to_write("book/one.md").write_at(0, text) catch _ { panic("the fake disk has room") }
    },
  ) fails Failure { reason: "it changed while it was being checked", .. }
}

test "a chapter that couldn't be looked up at the start fails for that reason" {
  Fs.denied = ["book/one.md"]
  at_start = Lookup.of("book/one.md")
  Fs.denied = []
  expect read_chapter("book/one.md", at_start) fails Failure {
    reason: "it can't be read: access is denied",
    ..,
  }
}

test "a chapter has to be a file" {
  expect run_checks("book/two.md") fails Failure {
    reason: "it can't be read: no such file or folder",
    ..,
  }

  expect run_checks("book") fails Failure { reason: "it can't be read: it's a folder", .. }
  expect Exec.calls.is_empty()
}
