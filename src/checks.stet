// Runs the editor's checking programs on a chapter.
import exec
import ./chapter_file { Snapshot }
import ./check_command { Checker }
import ./failure { Failure }

// How long a checker has to clean up, between SIGTERM and SIGKILL.
pub const grace = 2s

// The report shows this much of what a checker printed. The rest is read and dropped.
const max_shown_bytes = 8192

pub data Checks { checkers: List<Checker>, timeout: Duration }

// Runs each checker in turn on a chapter that's just been read. Canceling the task stops the
// checker that's running, and fails the call.
pub fn Checks.run(self, file: Path, as_read: Snapshot) {
  // No check is skipped, and no failure is overlooked.
  claim if succeeds {
    run_checker.calls.size == @checkers.size and run_checker never failed
  }

  claim if succeeds {
    every checker in @checkers { run_checker(checker, file) returned _ }
  }

  // They run in the order given, on this file, and none runs after one has failed.
  claim before run_checker(checker, checked, timeout) {
    checker == @checkers.get(run_checker.calls.size) and checked == file and timeout == @timeout
  }

  claim before run_checker(_, _, _) { run_checker never failed }

  // After the last checker, this file is still as it was read.
  claim before Snapshot.of(source) { source == file }
  claim if succeeds {
    after run_checker(_, _, _) returned _ { Snapshot.of returned _ }
  }

  claim if succeeds { last Snapshot.of returned seen and seen == as_read }

  // A chapter fails just if a checker does, or if its file can't be read again or has changed.
  claim fails
    == (run_checker failed _
      or Snapshot.of failed _
      or any Snapshot.of(_) returned seen { seen != as_read })
  claim if fails Failure(failure) { not failure.may_be_published }

  // Checkers get the file itself, since they may look for settings and pictures beside it. So an
  // edit while they run would let unchecked text through, if it weren't noticed.
  for checker in @checkers { run_checker(checker, file, @timeout) }
  if Snapshot.of(file) != as_read {
    fail Failure { reason: "it changed while it was being checked" }
  }
}

fn run_checker(checker: Checker, file: Path, timeout: Duration) {
  // It's run once, and the chapter passes just if it exits with 0.
  claim exec.run_streaming.calls.size == 1
  claim succeeds == (last exec.run_streaming returned run and run.status is :exited(0))

  // What's run is this checker, with the file as its last argument, and under the time limit.
  claim before exec.run_streaming(command, _, limit, _, _, _) {
    limit == timeout and any exec.path_argument(path) returned name {
      path == file and identical(command, command_for(checker, unlike_assignment(name)))
    }
  }

  command = command_for(checker, unlike_assignment(exec.path_argument(file)))

  options = exec.Start {
    error: :same_as_output,
    // A checker may be a script, so whatever it starts is stopped along with it.
    group: :tree(grace),
    // A name such as /dev/fd/3 has to be the same file to it as to us.
    passes_inherited_fds: true,
  }

  var output = Output {}
  status = {
    result = exec.run_streaming(
      command,
      options,
      timeout: timeout,
      stop: exec.StopOptions { grace },
      chunk => output.add(chunk),
    )
    if result.status is :exited(0) { return }

    result.status
  } catch e {
    e.result.status
  }

  problem: Text = match status {
    :exited(0) => "left a process running"
    :exited(code) => "exited with code {code}"
    :killed(signal) => "was killed by signal {signal}"
    :timed_out => "timed out after {timeout}"
    :needs_terminal => "tried to use the terminal"
    :not_runnable => "couldn't be started: it isn't a program"
    :failed(e) => "couldn't be started: {e}"
    :canceled | :too_large => "was stopped"
  }

  fail Failure { reason: "the check `{checker.command_line}` {problem}", details: output.text() }
}

// Awk takes a name such as a=b.md for an assignment, and then reads nothing.
fn unlike_assignment(name: Str) -> Text {
  // It still names the same file.
  claim result == name or (result == "./{name}" and not name.starts_with("/"))
  claim if name.has('=') { result.starts_with("/") or result.starts_with("./") }

  if name.has('=') and not name.starts_with("/") and not name.starts_with("./") {
    "./{name}"
  } else {
    name
  }
}

fn command_for(checker: Checker, file_name: Text) -> exec.Command {
  // One that can't be passed to the system, as when it has a NUL, has no words and never starts.
  claim exec.argv_of(result)
      == [checker.program.bytes] + checker.arguments.map(word => word.bytes) + [file_name.bytes]
    or exec.argv_of(result).is_empty()

  exec.any_program(checker.program, checker.arguments + [file_name])
}

type Output { kept: List<u8> = [], is_cut: Bool = false }

fn Output.add(edit self, chunk: [u8]) {
  room = max_shown_bytes - @kept.size
  @kept.extend(chunk.first_items(room))
  if chunk.size > room { @is_cut = true }
}

fn Output.text(self) -> Text {
  if not @is_cut { return @kept.utf8_lossy() }
  "{@kept.trim_partial_char().utf8_lossy()}\n(the rest of its output is left out)"
}
