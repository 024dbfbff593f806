// Parses the command in a --check.
import shlex

pub type Checker {
  pub readonly command_line: Text,
  pub readonly program: Text,
  pub readonly arguments: List<Text>,
}

// Splits a command line into words as a shell would, but expands nothing.
pub fn Checker.parse(command_line: Str) -> Checker? {
  claim match result {
    some(checker) => checker.command_line == command_line
      and shlex.split(command_line) == [checker.program] + checker.arguments
      and not has_bare_operator(command_line)
      and not misses_path(command_line)
    none => has_bare_operator(command_line)
      or misses_path(command_line)
      or not (shlex.split(command_line) is some([program, ..]) and program != "")
  }

  // No shell runs it, so a second command would only be more arguments to the first.
  if has_bare_operator(command_line) { return none }
  if misses_path(command_line) { return none }

  words = try shlex.split(command_line)
  program = try words.first()
  if program.is_empty() { return none }

  Checker { command_line, program, arguments: words[1..] }
}

// The kinds of quote that `shlex.split` knows. The last is $'…'.
type Quoting = bare | single | double | dollar

// Whether a shell's operator or a line break is neither in quotes nor escaped. No line break counts
// as either after a # that begins a word, since a shell would take what follows it for a comment.
pub fn has_bare_operator(command_line: Str) -> Bool {
  last_break = command_line.bytes.find_last_where(byte => byte is '\n' | '\r')
  var quoting = Quoting.bare, begins_word = true, at = 0
  while at < command_line.size {
    (next, size) = match (quoting, command_line.bytes[at..]) {
      (:bare, ['&' | '|' | ';' | '<' | '>' | '\n' | '\r', ..]) => return true
      (:bare, ['#', ..]) if begins_word and last_break is some(later) and later > at => return true
      (:bare, ['\\', '\r', '\n', ..]) => (quoting, 3)
      (:bare | :double | :dollar, ['\\', _, ..]) => (quoting, 2)
      (:bare, ['\'', ..]) => (Quoting.single, 1)
      (:bare, ['"', ..]) => (Quoting.double, 1)
      (:bare, ['$', '\'', ..]) => (Quoting.dollar, 2)
      (:single | :dollar, ['\'', ..]) | (:double, ['"', ..]) => (Quoting.bare, 1)
      else => (quoting, 1)
    }

    begins_word = match command_line.bytes[at..at + size] {
      [' ' | '\t'] => true
      ['\\', '\n'] | ['\\', '\r', '\n'] => begins_word  // These only join two lines.
      else => false
    }

    quoting = next
    at += size
  }

  false
}

// Whether it ends with a shell's -c and a script that looks for the path in its arguments. The
// shell would take the word after the script as $0, and give it none.
pub fn misses_path(command_line: Str) -> Bool {
  some([program, .., flags, script]) = shlex.split(command_line) else return false
  (before, after) = program.cut_last('/')
  letters = flags.strip_prefix("-") else return false

  (after else before) is "sh" | "bash" | "dash" | "ksh" | "zsh"
    and letters.has('c')
    and letters.bytes.all(byte => byte.is_letter())
    and [`$1`, `${1`, `$@`, `$*`].any(argument => script.contains(argument))
    and not [`$0`, `${0`].any(name => script.contains(name))
}
