// Keeps lines of progress until standard error takes them. Logging one would stop every task for as
// long as nobody reads it, as when a terminal is paused.
import exec
import net
import queue
import tasks

// After an interrupt, the lines that are left get this long to be read.
const last_chance = 1s

pub shared port Progress = queue.Queue<Text> { handle }

// It's never full, since there's only about a line for each call to the service.
pub fn new() -> queue.Queue<Text> { queue.Queue<Text>.new(1 << 56) }

fn lines(take request: queue.Request<Text>) -> queue.Response<Text> { Progress.handle(request) }

pub fn add(line: LogLine) { _ = queue.try_put(lines, "{line}\n") }

// Runs `work` while another task writes the lines that it adds, and returns once both are done.
pub fn write_during<T: Owned>(work: concurrent fn() -> T) -> T {
  // All that it reaches by itself is standard error.
  claim never uses network except [work, Net.write]
  claim before Exec.standard_stream(stream) { stream is :error }

  // If standard error is gone, there's nowhere to say so.
  :ok(stream) = Exec.standard_stream(:error) else return work()

  (value, _) = tasks.all(
    () => {
      value = work()
      queue.close(lines)
      value
    },
    () => write_to(stream),
  )

  tasks.uncanceled(last_chance, () => write_to(stream))
  value
}

// Returns when the queue is closed and empty, or the task is canceled.
fn write_to(stream: net.ConnId) {
  while queue.pop(lines) is :ok(line) { _ = Net.write(stream, line) }
}
