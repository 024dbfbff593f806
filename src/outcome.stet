// What a run knows of the book when it ends.
import ./schedule { Schedule }

pub data Outcome {
  // What this run did. It knows nothing of earlier runs.
  schedule: Schedule,
  // How many chapters the service had before this run's first upload, or none if it didn't say.
  // They're the first ones of the book, and there may be more than this run lists.
  earlier_count: Size?,
}

// How many of the listed chapters the service has.
pub type Tally = exactly(Int) | at_least(Int)

pub fn Outcome.was_published_earlier(self, index: Int) -> Bool {
  @earlier_count is some(count) and index < count
}

pub fn Outcome.tally(self) -> Tally {
  listed = @schedule.stages.size
  receipts = @schedule.due
  match @earlier_count {
    some(count) => :exactly(max(receipts, min(count, listed)))
    none => if receipts == listed { :exactly(receipts) } else { :at_least(receipts) }
  }
}
