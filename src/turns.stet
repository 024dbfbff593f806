// Has the chapters take turns in reading order, whichever task gets to its chapter first. A chapter
// is named by its index.
import tasks

pub type Counter { next: Size }

pub fn Counter.new() -> Counter {
  claim result.next == 0

  Counter { next: 0 }
}

pub fn Counter.is_next(self, index: Size) -> Bool { @next == index }

pub fn Counter.advance(edit self) {
  claim @next == old @next + 1

  @next += 1
}

pub shared port Turns = Counter { is_next, advance }

// Each chapter waits on a key of its own, derived from this, so that a turn wakes just one task.
const turn_came = tasks.Notify.new()

// Waits until every earlier chapter has ended its turn. Returns false if the task is canceled
// first.
pub fn wait_for(index: Size) -> Bool {
  claim before Turns.is_next(watched) { watched == index }

  turn_came.derive(index).wait_until(forever, () => Turns.is_next(index))
}

// Ends this chapter's turn, and wakes the next.
pub fn end(index: Size) {
  claim Turns.advance.calls.size == 1

  Turns.advance()
  turn_came.derive(index + 1).wake_all()
}
