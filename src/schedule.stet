// Decides which chapter may be checked or uploaded next, and where the book is cut off. A chapter
// is named by its index in reading order. Here it's only "published" once this run has its receipt,
// so ask an Outcome what the service has. An unchanged chapter goes through the same stages, as if
// it were checked and uploaded.
import ./draft { Draft, Effect }
import ./failure { Failure }

pub type Stage =
  | pending
  | checking
  | waiting(Draft)  // It passed with this draft, and is waiting for its turn.
  | uploading
  | published(Effect)
  | failed(Failure)
  | canceled

pub data Upload { index: Size, draft: Draft }

pub type Schedule {
  pub readonly stages: List<Stage>,
  // How many chapters may be under way besides the one that's due.
  buffer_size: Size,
  // The first chapter that isn't published.
  pub readonly due: Size = 0,
  // How many chapters have had their checks started.
  started: Size = 0,
  // The earliest chapter that failed, or the number of chapters if none has.
  pub readonly cutoff: Size,
  // The chapters that were the cutoff until an earlier one failed, in the order that they failed.
  pub readonly former_cutoffs: List<Size> = [],
}
  claim @due <= @cutoff <= @stages.size and @due <= @started <= @stages.size
  // What's published is the start of the list, with no gaps, and only the next chapter is uploaded.
  claim every i, stage in @stages { (stage is :published(_)) == (i < @due) }
  claim every i, stage in @stages {
    if stage is :uploading { i == @due }
  }
  // The cutoff has failed. Nothing before it has been given up, and everything after it has.
  claim if @cutoff < @stages.size { @stages[@cutoff] is :failed(_) }
  claim every i, stage in @stages { (stage is :failed(_) | :canceled) == (i >= @cutoff) }
  // The former cutoffs are just the other chapters that failed.
  claim every former in @former_cutoffs { @cutoff < former < @stages.size }
  claim every i, stage in @stages {
    (stage is :failed(_) and i != @cutoff) == @former_cutoffs.has(i)
  }
  // Chapters start in reading order, and never further ahead than the buffer has room for.
  claim every i, stage in @stages {
    if i < @cutoff { (stage is :pending) == (i >= @started) }
  }
  claim @started <= @due + 1 + @buffer_size
  // The buffer never grows, and no move of the cutoff is forgotten.
  claim every method {
    @buffer_size == old @buffer_size
      and (@cutoff < old @cutoff
        or (@cutoff == old @cutoff and @former_cutoffs == old @former_cutoffs))
  }
  // No chapter goes back a stage, so none is checked or uploaded twice, and no result is rewritten.
  claim every method {
    @stages.size == (old @stages).size
      and every i, stage in @stages { may_become((old @stages)[i], stage) }
  }
  // A text only comes to wait for its upload by passing.
  claim every method except [pass] {
    every i, stage in @stages {
      if stage is :waiting(_) { (old @stages).get(i) == stage }
    }
  }

spec fn may_become(before: Stage, after: Stage) -> Bool {
  after == before or match before {
    :pending => true
    :checking => after is not :pending
    :waiting(_) => after is :uploading | :published(_) | :failed(_) | :canceled
    :uploading => after is :published(_) | :failed(_)
    :published(_) | :failed(_) | :canceled => false
  }
}

pub fn Schedule.new(chapter_count: Size, buffer_size: Size) -> Schedule {
  claim result.stages.size == chapter_count and result.buffer_size == buffer_size
  claim every stage in result.stages { stage is :pending }
  claim result.former_cutoffs.is_empty()

  Schedule { stages: List.filled(chapter_count, Stage.pending), buffer_size, cutoff: chapter_count }
}

pub fn Schedule.snapshot(self) -> Schedule {
  claim result == self

  self
}

pub fn Schedule.has_checks_to_start(self) -> Bool {
  claim result == any stage in @stages { stage is :pending }

  @started < @cutoff
}

pub fn Schedule.is_finished(self) -> Bool {
  claim result == every i in 0..@cutoff { @stages[i] is :published(_) }

  @due == @cutoff
}

pub fn Schedule.is_due(self, index: Size) -> Bool {
  claim if result {
    every i in 0..index { @stages[i] is :published(_) }
  }

  index == @due
}

pub fn Schedule.is_canceled(self, index: Size) -> Bool {
  // A chapter is given up just if an earlier one has failed.
  claim if index < @stages.size {
    result == any i in 0..index { @stages[i] is :failed(_) }
  }

  index > @cutoff
}

pub fn Schedule.cutoff_failure(self) -> Failure? {
  claim (result is none) == (@cutoff == @stages.size)
  claim if result is some(failure) { @stages[@cutoff] == :failed(failure) }

  if @stages.get(@cutoff) is some(:failed(failure)) { failure } else { none }
}

// Returns the next chapter to check, or none if the buffer is full or no chapter is left.
pub fn Schedule.start_check(edit self) -> Size? {
  claim if result is some(index) {
    (old @stages)[index] is :pending and has_one_change(old @stages, @stages, index, :checking)
  } else {
    identical(self, old self)
  }

  // Only a full buffer holds a chapter back, and it never holds back the one that's due.
  claim if result is none {
    every i, stage in @stages {
      if stage is :pending { i > @due + @buffer_size }
    }
  }

  if not @has_checks_to_start() or @started - @due > @buffer_size { return none }

  index = @started
  @stages[index] = :checking
  @started += 1
  index
}

// Records that a chapter passed its checks. That counts for nothing if it was canceled meanwhile.
pub fn Schedule.pass(edit self, index: Size, take draft: Draft) {
  require index < @stages.size and @stages[index] is :checking | :canceled
  claim if (old @stages)[index] is :checking {
    has_one_change(old @stages, @stages, index, :waiting(old draft))
  } else {
    identical(self, old self)
  }

  if not @is_canceled(index) { @stages[index] = :waiting(draft) }
}

// Hands over the chapter that's due, if it has passed.
pub fn Schedule.start_upload(edit self) -> Upload? {
  claim (result is not none) == (@due < @stages.size and (old @stages)[@due] is :waiting(_))
  claim if result is some(upload) {
    upload.index == @due
      and (old @stages)[@due] == :waiting(upload.draft)
      and has_one_change(old @stages, @stages, @due, :uploading)
  } else {
    identical(self, old self)
  }

  if @is_finished() { return none }

  :waiting(draft) = @stages[@due] else return none
  upload = Upload { index: @due, draft }
  @stages[@due] = :uploading
  upload
}

// Records that the service has the chapter that was being uploaded.
pub fn Schedule.confirm_upload(edit self, effect: Effect) {
  require @due < @stages.size and @stages[@due] is :uploading
  claim has_one_change(old @stages, @stages, old @due, :published(effect))

  @stages[@due] = :published(effect)
  @due += 1
}

// Makes a chapter the cutoff and cancels the later ones, unless it's been canceled itself.
pub fn Schedule.cut_off(edit self, index: Size, take failure: Failure) {
  require index < @stages.size and @stages[index] is :checking | :uploading | :canceled
  claim @cutoff == min(old @cutoff, index) and @stages.size == (old @stages).size
  claim every i in 0..index { @stages[i] == (old @stages)[i] }
  claim if index < old @cutoff { @stages[index] == :failed(old failure) }
  claim @former_cutoffs
    == if index < old @cutoff < @stages.size {
      old @former_cutoffs + [old @cutoff]
    } else {
      old @former_cutoffs
    }

  if @is_canceled(index) { return }

  if @cutoff < @stages.size { @former_cutoffs.push(@cutoff) }
  for later in index + 1..@cutoff { @stages[later] = :canceled }
  @stages[index] = :failed(failure)
  @cutoff = index
}

spec fn has_one_change(before: [Stage], after: [Stage], index: Int, stage: Stage) -> Bool {
  after.size == before.size and every i in 0..after.size {
    after[i] == if i == index { stage } else { before[i] }
  }
}

// The buffer never overflows: each chapter that's under way is due, or has one of its places.
pub proof fn buffer_never_overflows(schedule: Schedule) {
  claim every i, stage in schedule.stages {
    if stage is :checking | :waiting(_) { schedule.due <= i <= schedule.due + schedule.buffer_size }
  }
}
