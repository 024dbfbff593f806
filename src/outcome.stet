// What a run knows of the book when it ends.
import ./numbering { Number, Numbering }
import ./schedule { Schedule }

pub data Outcome {
  // What this run did. It knows nothing of earlier runs.
  schedule: Schedule,
  numbering: Numbering,
  // How many chapters the service had before this run's first upload, or none if it didn't say.
  // They're the first ones of the book, and there may be more than this run lists.
  live_count: Size?,
} where numbering.numbers.size == schedule.stages.size

// How many of the listed chapters the service has.
pub type Tally = exactly(Int) | at_least(Int)

spec fn Tally.count(self) -> Int {
  match self {
    :exactly(count) | :at_least(count) => count
  }
}

pub fn Outcome.number(self, index: Size) -> Number {
  require index < @schedule.stages.size

  @numbering.numbers[index]
}

// Whether the service said that it had this chapter's number when the run began.
pub fn Outcome.is_live(self, index: Size) -> Bool {
  require index < @schedule.stages.size

  @live_count is some(count) and @number(index) <= count
}

pub fn Outcome.tally(self) -> Tally {
  // It's only "at least" if the service didn't say, and some chapter has no receipt.
  claim (result is :at_least(_))
    == (@live_count is none and any stage in @schedule.stages { stage is not :published(_) })

  // The count is of just the listed chapters that have a receipt, or that the service said it had.
  claim 0 <= result.count() <= @schedule.stages.size
  claim every i, stage in @schedule.stages {
    (i < result.count()) == (stage is :published(_) or @is_live(i))
  }

  listed = @schedule.stages.size
  receipts = @schedule.due
  match @live_count {
    some(count) => :exactly(max(receipts, @numbering.count_up_to(count)))
    none => if receipts == listed { :exactly(receipts) } else { :at_least(receipts) }
  }
}

// Suppose that the service had `had` chapters when the run began and has `has` now, and that its
// answer and its receipts were true. Then the count misleads nobody.
pub proof fn tally_is_true(outcome: Outcome, had: Size, has: Size) {
  require had <= has
  require if outcome.live_count is some(told) { had <= told <= has }
  require every i, stage in outcome.schedule.stages {
    if stage is :published(_) { outcome.number(i) <= has }
  }

  // No listed chapter that readers already had is left out, unless it says "at least".
  claim if outcome.tally() is :exactly(count) {
    every i, number in outcome.numbering.numbers {
      if number <= had { i < count }
    }
  }

  // No chapter is counted that readers don't have.
  claim every i in 0..outcome.tally().count() { outcome.number(i) <= has }
}
