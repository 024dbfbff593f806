fn parsed(line: Str) -> Checker? {
  (some(Checker.parse(line))) catch _ { none }
}

test "a check that's refused says which mistake was found first" {
  (line, error): (Str, CheckError) = each(
    ("", :no_program),
    ("  ", :no_program),
    ("''", :no_program),
    ("spell 'en", :open_quote),
    ("spell; 'en", :bare_operator),
    ("sh -c cat<$1", :bare_operator),
    ("sh -c 'cat $1'", :misses_path),
    ("spell # '\n'", :break_after_comment),
  )
  expect Checker.parse(line) fails found and found == error
}

// These are all the kinds of character that matter to the splitting.
const alphabet: List<Text> = ["a", " ", "'", `"`, `\`, "$", "#", ";", "\n", "\r"]

fn for_each_line(start: Str, room: Int, visit: fn(Str)) {
  visit(start)
  if room == 0 { return }

  for character in alphabet { for_each_line("{start}{character}", room - 1, visit) }
}

// A character is outside quotes, and not escaped, just if the text before it splits by itself.
fn has_operator_by_shlex(line: Str) -> Bool {
  text = line.replace("\r\n", "\n")  // That's one line break, which one backslash escapes.
  for at, byte in text.bytes {
    if "&|;<>\n\r".bytes.has(byte) and shlex.split(text[..at]) is not none { return true }

    // Nothing quotes a line break after a # that starts one more word.
    if byte == '#'
        and (text[at..].has('\n') or text[at..].has('\r'))
        and shlex.split(text[..at]) is some(words)
        and shlex.split(text[..at + 1]) == words + ["#"] {
      return true
    }
  }

  false
}

test "a check is refused just if it has a bare operator, an open quote or no program" {
  for_each_line("p", 6, line => {
    words = parsed(line).map(checker => [checker.program] + checker.arguments)
    expect (line, words)
      == (line, if has_operator_by_shlex(line) { none } else { shlex.split(line) })
  })
}

test "a command is accepted, but never with an operator and more after it" (
  arguments: List<Text>,
  rest: Text,
) {
  command = shlex.join(["spell"] + arguments)
  expect parsed(command)?.arguments == arguments

  for operator in ["&&", "||", "&", "|", ";", "<", ">", "\n", "\r\n", "\r"] {
    for gap in ["", " "] { expect parsed("{command}{gap}{operator}{gap}{rest}") is none }
  }
}

test "two lines are refused, whatever their comments hold" (
  arguments: List<Text>,
  comment: Text,
  rest: Text,
) {
  command = shlex.join(["spell"] + arguments)
  for start in ["", "{command} ", "{command}\t", "{command} \\\n"] {
    for (opening, closing) in [("", ""), ("'", "'"), (`"`, `"`), ("$'", "'"), (`\`, "")] {
      for line_break in ["\n", "\r\n", "\r"] {
        line = "{start}#{comment}{opening}{line_break}markup # {closing}{rest}"
        expect parsed(line) is none
      }
    }
  }
}

// Pairs each choice with whether it's one of `suspect`.
fn choices(suspect: [Str], innocent: [Str]) -> List<(Text, Bool)> {
  suspect.map(text => (Text(text), true)) + innocent.map(text => (Text(text), false))
}

test "a check is refused just if it ends with a shell's -c and a script that would miss the path" {
  programs = choices(
    ["sh", "bash", "dash", "ksh", "zsh", "/usr/bin/sh", "./zsh", "'bash' -o pipefail"],
    ["ssh", "shx", "SH", "sh/lint", "sh/", "env sh", "awk"],
  )
  flags =
    choices(["-c", "-ec", "-cE", "'-c'"], ["", "-", "c", "-e", "-C", "+c", "--c", "-c1", "-c -e"])
  scripts = choices(
    [`cat "$1"`, `cat ${1%.md}`, `cat "$@"`, `cat $*`, `$1`],
    ["", "cat 1", `cat $2`, `cat "$0"`, `cat "$0" "$@"`, `cat ${1:-${0}}`],
  )
  for (program, is_shell) in programs {
    for (flag, takes_script) in flags {
      for (script, misses_path) in scripts {
        line = "{program} {flag} {shlex.quote(script)}"
        is_refused = is_shell and takes_script and misses_path
        expect (line, parsed(line) is none) == (line, is_refused)
        expect parsed("{line} sh") is not none
      }
    }
  }
}
