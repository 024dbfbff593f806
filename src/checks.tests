import exec { FakeExec, FakeStreams, Script, Scripts }
import system { FakeDisk }
import tasks
import unix { FakeProcess }

fn disk_with_chapter() -> FakeDisk {
  var disk = FakeDisk.new()
  disk.files["book/one.md"] = copy "Once upon a time".bytes
  disk
}

with Exec, Scripts = FakeExec.new(), Net = FakeStreams.new(), Process = FakeProcess.new()
with Fs, Disk, FileInfo, FileControl = disk_with_chapter()

fn run_checks(file: Path = "book/one.md") -> List<u8> {
  checkers =
    ["spell --lang 'en GB'", "markup"].map(line => Checker.parse(line) else panic("invalid"))
  as_read = read_chapter(file, Lookup.of(file))
  Checks { checkers, timeout: 10s }.run(file, as_read)
  as_read.text
}

fn register(markup: Script) {
  Exec.register("spell", Script {})
  Exec.register("markup", markup)
}

expect ["", "  ", "''", "spell 'en"].all(line => Checker.parse(line) is none)

// These are all the kinds of character that matter to the splitting.
const alphabet: List<Text> = ["a", " ", "'", `"`, `\`, "$", "#", ";", "\n", "\r"]

fn for_each_line(start: Str, room: Int, visit: fn(Str)) {
  visit(start)
  if room == 0 { return }

  for character in alphabet { for_each_line("{start}{character}", room - 1, visit) }
}

// A character is outside quotes, and not escaped, just if the text before it splits by itself.
fn has_operator_by_shlex(line: Str) -> Bool {
  text = line.replace("\r\n", "\n")  // That's one line break, which one backslash escapes.
  for at, byte in text.bytes {
    if "&|;<>\n\r".bytes.has(byte) and shlex.split(text[..at]) is not none { return true }

    // Nothing quotes a line break after a # that starts one more word.
    if byte == '#'
        and (text[at..].has('\n') or text[at..].has('\r'))
        and shlex.split(text[..at]) is some(words)
        and shlex.split(text[..at + 1]) == words + ["#"] {
      return true
    }
  }

  false
}

test "a check is refused just if it has a bare operator, an open quote or no program" {
  for_each_line("p", 6, line => {
    words = Checker.parse(line).map(checker => [checker.program] + checker.arguments)
    expect (line, words)
      == (line, if has_operator_by_shlex(line) { none } else { shlex.split(line) })
  })
}

test "a command is accepted, but never with an operator and more after it" (
  arguments: List<Text>,
  rest: Text,
) {
  command = shlex.join(["spell"] + arguments)
  expect Checker.parse(command)?.arguments == arguments

  for operator in ["&&", "||", "&", "|", ";", "<", ">", "\n", "\r\n", "\r"] {
    for gap in ["", " "] {
      expect Checker.parse("{command}{gap}{operator}{gap}{rest}") is none
    }
  }
}

test "two lines are refused, whatever their comments hold" (
  arguments: List<Text>,
  comment: Text,
  rest: Text,
) {
  command = shlex.join(["spell"] + arguments)
  for start in ["", "{command} ", "{command}\t", "{command} \\\n"] {
    for (opening, closing) in [("", ""), ("'", "'"), (`"`, `"`), ("$'", "'"), (`\`, "")] {
      for line_break in ["\n", "\r\n", "\r"] {
        line = "{start}#{comment}{opening}{line_break}markup # {closing}{rest}"
        expect Checker.parse(line) is none
      }
    }
  }
}

// Pairs each choice with whether it's one of `suspect`.
fn choices(suspect: [Str], innocent: [Str]) -> List<(Text, Bool)> {
  suspect.map(text => (Text(text), true)) + innocent.map(text => (Text(text), false))
}

test "a check is refused just if it ends with a shell's -c and a script that would miss the path" {
  programs = choices(
    ["sh", "bash", "dash", "ksh", "zsh", "/usr/bin/sh", "./zsh", "'bash' -o pipefail"],
    ["ssh", "shx", "SH", "sh/lint", "sh/", "env sh", "awk"],
  )
  flags =
    choices(["-c", "-ec", "-cE", "'-c'"], ["", "-", "c", "-e", "-C", "+c", "--c", "-c1", "-c -e"])
  scripts = choices(
    [`cat "$1"`, `cat ${1%.md}`, `cat "$@"`, `cat $*`, `$1`],
    ["", "cat 1", `cat $2`, `cat "$0"`, `cat "$0" "$@"`, `cat ${1:-${0}}`],
  )
  for (program, is_shell) in programs {
    for (flag, takes_script) in flags {
      for (script, misses_path) in scripts {
        line = "{program} {flag} {shlex.quote(script)}"
        is_refused = is_shell and takes_script and misses_path
        expect (line, Checker.parse(line) is none) == (line, is_refused)
        expect Checker.parse("{line} sh") is not none
      }
    }
  }
}

test "each checker is given the file, after its own arguments" {
  register(Script { steps: [:stderr("a warning")] })
  expect run_checks() == "Once upon a time".bytes
  expect Exec.calls == [["spell", "--lang", "en GB", "book/one.md"], ["markup", "book/one.md"]]
}

test "the first checker that objects fails the chapter, with all that it printed" {
  Exec.register("spell", Script { code: 3, steps: [:stdout("teh\n"), :stderr("1 typo\n")] })
  expect run_checks() fails Failure {
    reason: "the check `spell --lang 'en GB'` exited with code 3",
    details: "teh\n1 typo\n",
    may_be_published: false,
    is_correction: false,
  }

  expect Exec.calls.size == 1
}

test "a checker that takes too long fails the chapter, even if it ignores SIGTERM" {
  register(Script { steps: [:sleep(1h)], ignores_signals: each(false, true) })
  began = Clock.monotonic()
  expect run_checks() fails Failure { reason: "the check `markup` timed out after 10s", .. }
  expect Clock.monotonic() - began < 13s
}

test "a checker that can't be started fails the chapter" {
  Exec.register("spell", Script {})
  expect run_checks() fails Failure {
    reason: "the check `markup` couldn't be started: no such file or folder",
    ..,
  }
}

test "a canceled check doesn't pass" {
  register(Script { steps: [:sleep(5s)] })
  expect tasks.limit_waits(1s, () => run_checks()) fails Failure {
    reason: "the check `markup` was stopped",
    ..,
  }

  expect Exec.signals.has(:term)
}

test "long output is cut between characters" {
  register(Script { code: 1, steps: [:stdout("x"), :stdout("é".repeat(9000))] })
  expect run_checks() fails failure
    and failure.details == "x{"é".repeat(4095)}\n(the rest of its output is left out)"
}

test "a chapter that's edited during its checks fails" {
  register(Script { steps: [:sleep(5s)] })
  expect tasks.all(
    () => run_checks(),
    () => {
      _ = tasks.sleep(1s)
      io.save("book/one.md", "Once upon a tiem") catch _ { panic("the fake disk has room") }
    },
  ) fails Failure { reason: "it changed while it was being checked", .. }
}

test "a chapter fails even if the edit was undone, since a checker may have read it" {
  register(Script { steps: [:sleep(5s)] })
  expect tasks.all(
    () => run_checks(),
    () => for text in ["Once upon a tiem", "Once upon a time"] {
      _ = tasks.sleep(1s)
      io.open_to_write("book/one.md").write_at(0, text) catch _ { panic("the fake disk has room") }
    },
  ) fails Failure { reason: "it changed while it was being checked", .. }
}

test "a chapter that couldn't be looked up at the start fails for that reason" {
  Fs.denied = ["book/one.md"]
  at_start = Lookup.of("book/one.md")
  Fs.denied = []
  expect read_chapter("book/one.md", at_start) fails Failure {
    reason: "it can't be read: access is denied",
    ..,
  }
}

test "a chapter has to be a file" {
  expect run_checks("book/two.md") fails Failure {
    reason: "it can't be read: no such file or folder",
    ..,
  }

  expect run_checks("book") fails Failure { reason: "it can't be read: it's a folder", .. }
  expect Exec.calls.is_empty()
}
