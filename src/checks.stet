// Runs the editor's checking programs on a chapter.
import exec
import file_details
import io
import shlex
import system
import ./failure { Failure }

// How long a checker has to clean up, between SIGTERM and SIGKILL.
pub const grace = 2s

// The report shows this much of what a checker printed. The rest is read and dropped.
const max_shown_bytes = 8192

pub type Checker { command_line: Text, program: Text, arguments: List<Text> }

// Splits a command line into words as a shell would, but expands nothing.
pub fn Checker.parse(command_line: Str) -> Checker? {
  claim match result {
    some(checker) => checker.command_line == command_line
      and shlex.split(command_line) == [checker.program] + checker.arguments
      and not has_bare_operator(command_line)
      and not misses_path(command_line)
    none => has_bare_operator(command_line)
      or misses_path(command_line)
      or not (shlex.split(command_line) is some([program, ..]) and program != "")
  }

  // No shell runs it, so a second command would only be more arguments to the first.
  if has_bare_operator(command_line) { return none }
  if misses_path(command_line) { return none }

  words = try shlex.split(command_line)
  program = try words.first()
  if program.is_empty() { return none }

  Checker { command_line, program, arguments: words[1..] }
}

// The kinds of quote that `shlex.split` knows. The last is $'…'.
type Quoting = bare | single | double | dollar

// Whether a shell's operator or a line break is neither in quotes nor escaped. No line break counts
// as either after a # that begins a word, since a shell would take what follows it for a comment.
pub fn has_bare_operator(command_line: Str) -> Bool {
  last_break = command_line.bytes.find_last_where(byte => byte is '\n' | '\r')
  var quoting = Quoting.bare, begins_word = true, at = 0
  while at < command_line.size {
    (next, size) = match (quoting, command_line.bytes[at..]) {
      (:bare, ['&' | '|' | ';' | '<' | '>' | '\n' | '\r', ..]) => return true
      (:bare, ['#', ..]) if begins_word and last_break is some(later) and later > at => return true
      (:bare, ['\\', '\r', '\n', ..]) => (quoting, 3)
      (:bare | :double | :dollar, ['\\', _, ..]) => (quoting, 2)
      (:bare, ['\'', ..]) => (Quoting.single, 1)
      (:bare, ['"', ..]) => (Quoting.double, 1)
      (:bare, ['$', '\'', ..]) => (Quoting.dollar, 2)
      (:single | :dollar, ['\'', ..]) | (:double, ['"', ..]) => (Quoting.bare, 1)
      else => (quoting, 1)
    }

    begins_word = match command_line.bytes[at..at + size] {
      [' ' | '\t'] => true
      ['\\', '\n'] | ['\\', '\r', '\n'] => begins_word  // These only join two lines.
      else => false
    }

    quoting = next
    at += size
  }

  false
}

// Whether it ends with a shell's -c and a script that looks for the path in its arguments. The
// shell would take the word after the script as $0, and give it none.
pub fn misses_path(command_line: Str) -> Bool {
  some([program, .., flags, script]) = shlex.split(command_line) else return false
  (before, after) = program.cut_last('/')
  letters = flags.strip_prefix("-") else return false

  (after else before) is "sh" | "bash" | "dash" | "ksh" | "zsh"
    and letters.has('c')
    and letters.bytes.all(byte => byte.is_letter())
    and [`$1`, `${1`, `$@`, `$*`].any(argument => script.contains(argument))
    and not [`$0`, `${0`].any(name => script.contains(name))
}

// What a chapter's name led to when the run began.
pub type Lookup = found(io.Stat) | not_found(system.FsError)

pub fn Lookup.of(file: Path) -> Lookup {
  claim (result is :found(_)) == io.stat(file) returned some(_)

  stat = io.stat(file) catch e { return :not_found(e.reason) }
  if stat is some(found) { :found(found) } else { :not_found(:missing) }
}

// Reads a chapter, before any checker runs on it.
pub fn read_chapter(file: Path, at_start: Lookup) -> Snapshot {
  claim if succeeds {
    Snapshot.of(file) returned result and is_own_stream(file) returned false
  }

  // It fails just if the file wasn't found at the start, can't be read or is one of our own
  // streams.
  claim fails
    == (at_start is :not_found(_) or Snapshot.of failed _ or is_own_stream(file) returned true)
  claim before Snapshot.of(source) { source == file }
  claim if fails Failure(failure) { not failure.may_be_published }

  // It may be there by now, but it was never compared with the other chapters' files.
  if at_start is :not_found(reason) { fail unreadable(reason) }

  snapshot = Snapshot.of(file)
  if is_own_stream(file) {
    fail Failure { reason: "it's this command's own input or output" }
  }

  snapshot
}

pub data Checks { checkers: List<Checker>, timeout: Duration }

// Runs each checker in turn on a chapter that's just been read. Canceling the task stops the
// checker that's running, and fails the call.
pub fn Checks.run(self, file: Path, as_read: Snapshot) {
  // No check is skipped, and no failure is overlooked.
  claim if succeeds {
    Checker.run.calls.size == @checkers.size and Checker.run never failed
  }

  claim if succeeds {
    every checker in @checkers { Checker.run(checker, file) returned _ }
  }

  // They run in the order given, on this file, and none runs after one has failed.
  claim before Checker.run(checker, checked, timeout) {
    checker == @checkers.get(Checker.run.calls.size) and checked == file and timeout == @timeout
  }

  claim before Checker.run(_, _, _) { Checker.run never failed }

  // After the last checker, this file is still as it was read.
  claim before Snapshot.of(source) { source == file }
  claim if succeeds {
    after Checker.run(_, _, _) returned _ { Snapshot.of returned _ }
  }

  claim if succeeds { last Snapshot.of returned seen and seen == as_read }

  // A chapter fails just if a checker does, or if its file can't be read again or has changed.
  claim fails
    == (Checker.run failed _
      or Snapshot.of failed _
      or any Snapshot.of(_) returned seen { seen != as_read })
  claim if fails Failure(failure) { not failure.may_be_published }

  // Checkers get the file itself, since they may look for settings and pictures beside it. So an
  // edit while they run would let unchecked text through, if it weren't noticed.
  for checker in @checkers { checker.run(file, @timeout) }
  if Snapshot.of(file) != as_read {
    fail Failure { reason: "it changed while it was being checked" }
  }
}

// A checker has streams of its own, so to it a name such as /dev/stdin would be another file.
fn is_own_stream(file: Path) -> Bool {
  streams: [Path] = ["/dev/stdin", "/dev/stdout", "/dev/stderr"]

  // A chapter can't have been read through a stream that can't be looked up.
  streams.any(stream => io.is_same_file(file, stream) catch _ { false })
}

// The times show an edit that was undone, and the text shows one that moved none of them.
pub type Snapshot {
  pub readonly stat: io.Stat,
  // When the file last changed in any way, and when its name did, if that's a link. Unlike the
  // modification time, these can't be put back.
  file_changed: system.FileTime,
  link_changed: system.FileTime,
  pub readonly text: List<u8>,
}

fn Snapshot.of(file: Path) -> Snapshot {
  claim if succeeds {
    io.stat(file) returned some(result.stat) and io.read(file) returned result.text
  }

  claim if succeeds {
    change_time(file, true) returned result.file_changed
      and change_time(file, false) returned result.link_changed
  }

  claim fails
    == (io.read failed _
      or change_time failed _
      or not (last io.stat returned some(found) and found.kind is :file))

  {
    stat = io.stat(file) else fail io.error(file, :missing)
    if stat.kind is not :file {
      fail io.error(file, if stat.kind is :folder { :is_folder } else { :not_file })
    }

    Snapshot {
      stat,
      file_changed: change_time(file, follow_link: true),
      link_changed: change_time(file, follow_link: false),
      text: io.read(file),
    }
  } catch e {
    fail unreadable(e.reason)
  }
}

fn unreadable(reason: system.FsError) -> Failure {
  Failure { reason: "it can't be read: {reason}" }
}

fn change_time(file: Path, follow_link: Bool) -> system.FileTime {
  claim if succeeds {
    last file_details.metadata(file, follow_link) returned some(found) and found.changed == result
  }

  claim succeeds == file_details.metadata returned some(_)

  metadata = file_details.metadata(file, follow_link) else fail io.error(file, :missing)
  metadata.changed
}

fn Checker.run(self, file: Path, timeout: Duration) {
  // It's run once, and the chapter passes just if it exits with 0.
  claim exec.run_streaming.calls.size == 1
  claim succeeds == (last exec.run_streaming returned run and run.status is :exited(0))

  // What's run is this checker, with the file as its last argument, and under the time limit.
  claim before exec.run_streaming(command, _, limit, _, _, _) {
    limit == timeout and any exec.path_argument(path) returned name {
      path == file and identical(command, @command(unlike_assignment(name)))
    }
  }

  command = @command(unlike_assignment(exec.path_argument(file)))

  options = exec.Start {
    error: :same_as_output,
    // A checker may be a script, so whatever it starts is stopped along with it.
    group: :tree(grace),
    // A name such as /dev/fd/3 has to be the same file to it as to us.
    passes_inherited_fds: true,
  }

  var output = Output {}
  status = {
    result = exec.run_streaming(
      command,
      options,
      timeout: timeout,
      stop: exec.StopOptions { grace },
      chunk => output.add(chunk),
    )
    if result.status is :exited(0) { return }

    result.status
  } catch e {
    e.result.status
  }

  problem: Text = match status {
    :exited(0) => "left a process running"
    :exited(code) => "exited with code {code}"
    :killed(signal) => "was killed by signal {signal}"
    :timed_out => "timed out after {timeout}"
    :needs_terminal => "tried to use the terminal"
    :not_runnable => "couldn't be started: it isn't a program"
    :failed(e) => "couldn't be started: {e}"
    :canceled | :too_large => "was stopped"
  }

  fail Failure { reason: "the check `{@command_line}` {problem}", details: output.text() }
}

// Awk takes a name such as a=b.md for an assignment, and then reads nothing.
fn unlike_assignment(name: Str) -> Text {
  // It still names the same file.
  claim result == name or (result == "./{name}" and not name.starts_with("/"))
  claim if name.has('=') { result.starts_with("/") or result.starts_with("./") }

  if name.has('=') and not name.starts_with("/") and not name.starts_with("./") {
    "./{name}"
  } else {
    name
  }
}

fn Checker.command(self, file_name: Text) -> exec.Command {
  // One that can't be passed to the system, as when it has a NUL, has no words and never starts.
  claim exec.argv_of(result)
      == [@program.bytes] + @arguments.map(word => word.bytes) + [file_name.bytes]
    or exec.argv_of(result).is_empty()

  exec.any_program(@program, @arguments + [file_name])
}

type Output { kept: List<u8> = [], is_cut: Bool = false }

fn Output.add(edit self, chunk: [u8]) {
  room = max_shown_bytes - @kept.size
  @kept.extend(chunk.first_items(room))
  if chunk.size > room { @is_cut = true }
}

fn Output.text(self) -> Text {
  if not @is_cut { return @kept.utf8_lossy() }
  "{@kept.trim_partial_char().utf8_lossy()}\n(the rest of its output is left out)"
}
