// Parses the command in a --check.
import shlex

pub type Checker {
  pub readonly command_line: Text,
  pub readonly program: Text,
  pub readonly arguments: List<Text>,
}

pub type CheckError =
  | bare_operator        // One of & | ; < > or a line break is neither in quotes nor escaped.
  | break_after_comment  // A line break, even a quoted one, follows a # that begins a word.
  | misses_path          // A shell would take the chapter's path as $0.
  | open_quote
  | no_program

// Splits a command line into words as a shell would, but expands nothing.
pub fn Checker.parse(command_line: Str) -> Checker {
  claim succeeds
    == (operator_or_break_in(command_line) is none
      and shlex.split(command_line) is some(split)
      and not misses_path(split)
      and split is [first, ..]
      and first != "")
  claim if succeeds {
    result.command_line == command_line
      and shlex.split(command_line) == [result.program] + result.arguments
  }

  // No shell runs it, so a second command would only be more arguments to the first.
  if operator_or_break_in(command_line) is some(error) { fail error }

  words = shlex.split(command_line) else fail CheckError.open_quote
  if misses_path(words) { fail CheckError.misses_path }
  if words.is_empty() or words[0].is_empty() { fail CheckError.no_program }

  Checker { command_line, program: words[0], arguments: words[1..] }
}

// The kinds of quote that `shlex.split` knows. The last is $'…'.
type Quoting = bare | single | double | dollar

// Finds the first operator or line break that a shell would act on. After a # that begins a word,
// quotes and backslashes can't protect a line break, since a shell would take them for a comment.
fn operator_or_break_in(command_line: Str) -> CheckError? {
  last_break = command_line.bytes.find_last_where(byte => byte is '\n' | '\r')
  var quoting = Quoting.bare, begins_word = true, at = 0
  while at < command_line.size {
    (next, size) = match (quoting, command_line.bytes[at..]) {
      (:bare, ['&' | '|' | ';' | '<' | '>' | '\n' | '\r', ..]) => return :bare_operator
      (:bare, ['#', ..]) if begins_word and last_break is some(later) and later > at => {
        return :break_after_comment
      }
      (:bare, ['\\', '\r', '\n', ..]) => (quoting, 3)
      (:bare | :double | :dollar, ['\\', _, ..]) => (quoting, 2)
      (:bare, ['\'', ..]) => (Quoting.single, 1)
      (:bare, ['"', ..]) => (Quoting.double, 1)
      (:bare, ['$', '\'', ..]) => (Quoting.dollar, 2)
      (:single | :dollar, ['\'', ..]) | (:double, ['"', ..]) => (Quoting.bare, 1)
      else => (quoting, 1)
    }

    begins_word = match command_line.bytes[at..at + size] {
      [' ' | '\t'] => true
      ['\\', '\n'] | ['\\', '\r', '\n'] => begins_word  // These only join two lines.
      else => false
    }

    quoting = next
    at += size
  }

  none
}

// Whether a check ends with a shell's -c and a script that looks for the path in its arguments. The
// shell would take the word after the script as $0, and give it none.
fn misses_path(words: [Text]) -> Bool {
  [program, .., flags, script] = words else return false
  (before, after) = program.cut_last('/')
  letters = flags.strip_prefix("-") else return false

  (after else before) is "sh" | "bash" | "dash" | "ksh" | "zsh"
    and letters.has('c')
    and letters.bytes.all(byte => byte.is_letter())
    and [`$1`, `${1`, `$@`, `$*`].any(argument => script.contains(argument))
    and not [`$0`, `${0`].any(name => script.contains(name))
}
