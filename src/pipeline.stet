// Runs the delivery. Several tasks check chapters and one uploads them, as the schedule allows.
import cli
import io
import tasks
import ./catalog { Comparison, Verdict }
import ./chapter_file { Lookup, Snapshot, read_chapter }
import ./checks { Checks }
import ./draft { Draft, Effect }
import ./failure { Failure }
import ./numbering { Number, Numbering }
import ./outcome { Outcome }
import ./progress
import ./schedule { Upload }
import ./service { Service }
import ./span { Span }
import ./turns { Turns }

pub data Pipeline {
  files: List<cli.File>,
  numbering: Numbering,
  lookups: List<Lookup>,  // There's one for each file.
  checks: Checks,
  rechecks: Bool,  // Whether unchanged chapters are checked too.
  revisions: List<Span>,
  service: Service,
  jobs: Int,
  buffer_size: Size,
} where numbering.numbers.size == files.size

// The tasks share one schedule and one catalog, through ports of the same names.
shared port Schedule = schedule.Schedule {
  has_checks_to_start,
  is_finished,
  is_due,
  is_canceled,
  start_check,
  pass,
  start_upload,
  confirm_upload,
  cut_off,
  snapshot,
}

// This has to be woken after each change that another task may be waiting for.
const schedule_changed = tasks.Notify.new()

shared port Catalog = catalog.Catalog { compare }

// Returns once every checker has exited. Canceling the task stops the checkers and starts nothing
// more, but waits for the reply to an upload that's been sent.
pub fn Pipeline.run(self) -> Outcome {
  claim before schedule.Schedule.new(count, buffer) {
    count == @files.size and buffer == @buffer_size
  }

  // The outcome has what the service said before any check or upload.
  claim Service.list_chapters.calls.size == 1
  claim any Service.list_chapters(service) returned listing {
    identical(service, @service) and result.live_count == listing?.live_count
  }

  claim before Service.publish(_, _, _, _) { Service.list_chapters returned _ }
  claim before schedule.Schedule.start_check(_) { Service.list_chapters returned _ }

  // It has the schedule as the tasks left it, so no upload is still under way.
  claim result.numbering == @numbering
  claim schedule.Schedule.snapshot returned result.schedule
  claim before schedule.Schedule.snapshot(_) {
    Pipeline.upload_chapters returned _ and Pipeline.run_checkers returned _
  }

  // Chapters are compared with what the service listed.
  claim catalog.Catalog.new.calls.size == 1
  claim before catalog.Catalog.new(hashes, numbers) {
    numbers == @numbering.numbers
      and any Service.list_chapters(_) returned listing { hashes == (listing?.hashes else []) }
  }

  // These three rules follow a text from its file to the service. The schedule's claims cover the
  // part in between, where it waits under its chapter's index.
  claim before Pipeline.prepare(pipeline, index, live_count) {
    identical(pipeline, self)
      and schedule.Schedule.start_check(_) returned some(index)
      and any Service.list_chapters(_) returned listing { live_count == listing?.live_count }
  }

  claim before schedule.Schedule.pass(_, index, draft) {
    Pipeline.prepare(_, index, _) returned draft
  }

  claim before Service.publish(service, number, text, replaces) {
    identical(service, @service) and any schedule.Schedule.start_upload(_) returned some(upload) {
      @is_upload_of(upload, number, text, replaces)
    }
  }

  // A chapter is only blamed for a failure of its own checks or upload, or for repeating a file.
  claim before schedule.Schedule.cut_off(_, index, failure) {
    Pipeline.prepare(_, index, _) failed failure
      or (any Service.publish(_, number, _, _) failed why {
        @has_number(index, number) and why == failure
      })
      or (repeat_failure returned failure
        and any schedule.Schedule.start_upload(_) returned some(upload) { upload.index == index })
  }

  // As many tasks check chapters as `jobs` allows, and just one uploads them.
  claim if succeeds {
    Pipeline.check_chapters.calls.size == max(min(@jobs, @files.size), 0)
  }

  claim never uses Catalog except [Pipeline.compare_in_turn]
  claim never uses Turns except [Pipeline.compare_in_turn]
  claim never uses Checks.run except [Pipeline.approve]
  claim never uses Pipeline.compare_in_turn except [Pipeline.prepare]
  claim never uses Pipeline.approve except [Pipeline.prepare]
  claim never uses Pipeline.prepare except [Pipeline.check_chapters]
  claim never uses Schedule.start_check except [Pipeline.check_chapters]
  claim Pipeline.upload_chapters.calls.size == 1
  claim never uses Service.publish except [Pipeline.upload_chapters]
  claim never uses Schedule.start_upload except [Pipeline.upload_chapters]
  claim never uses Schedule.confirm_upload except [Pipeline.upload_chapters]

  // This comes first, or an upload whose reply was lost could pass for an earlier run's.
  listing = @service.list_chapters()
  listed = catalog.Catalog.new(listing?.hashes else [], @numbering.numbers)
  if listing?.hashes is none and not @revisions.is_empty() {
    progress.add("--revise can't be used, since the service didn't list the chapters' hashes")
  }

  planned = schedule.Schedule.new(@files.size, @buffer_size)
  with Schedule = take planned, Catalog = take listed, Turns = turns.Counter.new() {
    _ = tasks.all(() => @upload_chapters(), () => @run_checkers(listing?.live_count))
    Outcome {
      schedule: Schedule.snapshot(),
      numbering: @numbering,
      live_count: listing?.live_count,
    }
  }
}

spec fn Pipeline.has_file(self, index: Int, file: Path) -> Bool {
  0 <= index < @files.size and file == @files[index].path()
}

spec fn Pipeline.has_number(self, index: Int, number: Int) -> Bool {
  0 <= index < @numbering.numbers.size and number == @numbering.numbers[index]
}

// Just a correction names a text to replace, and an unchanged chapter has no upload.
spec fn Pipeline.is_upload_of(
  self,
  upload: Upload,
  number: Int,
  text: [u8],
  replaces: Str?,
) -> Bool {
  @has_number(upload.index, number) and text == upload.draft.text and match upload.draft.action {
    :add => replaces is none
    :replace(hash) => replaces == hash
    :skip => false
  }
}

// Claims can't ask about std's calls on tasks, so they ask about these.
fn may_go_on() -> Bool { tasks.may_wait() }
fn is_interrupted() -> Bool { tasks.is_canceled() }

fn Pipeline.run_checkers(self, live_count: Size?) {
  tasks.each_index(min(@jobs, @files.size), _ => @check_chapters(live_count))
}

fn Pipeline.check_chapters(self, live_count: Size?) {
  // It checks each chapter that it takes, once, before it takes another.
  claim before Pipeline.check(_, index, _) {
    last Schedule.start_check returned some(index)
      and Pipeline.check.calls.size + 1 == checks_taken()
  }

  claim before Schedule.start_check() { Pipeline.check.calls.size == checks_taken() }
  claim if succeeds { Pipeline.check.calls.size == checks_taken() }
  claim never uses Pipeline.prepare except [Pipeline.check]

  // Only an interrupt makes it leave a chapter unchecked, and it takes none after that.
  claim may_go_on returned false or Schedule.has_checks_to_start returned false
  claim before Schedule.start_check() { last may_go_on returned true }

  while may_go_on() and Schedule.has_checks_to_start() {
    if Schedule.start_check() is some(index) {
      @check(index, live_count)
    } else {
      _ = schedule_changed.wait()
    }
  }
}

spec fn checks_taken() -> Int {
  Schedule.start_check.calls.count(call => call.result is some(some(_)))
}

fn Pipeline.check(self, index: Size, live_count: Size?) {
  // The result of this chapter's checks is recorded once, unless an interrupt may have caused it.
  claim Pipeline.prepare.calls.size == 1
  claim before Pipeline.prepare(_, prepared, _) { prepared == index }
  claim before Schedule.pass(passed, _) { passed == index }
  claim before Schedule.cut_off(failed, _) { failed == index }
  claim Schedule.pass.calls.size == if Pipeline.prepare returned _ { 1 } else { 0 }
  claim Schedule.cut_off.calls.size
    == if Pipeline.prepare failed _ and not is_interrupted returned true { 1 } else { 0 }

  // It's this chapter's cancellation that stops the checker.
  claim before wait_until_canceled(watched) { watched == index }

  {
    draft = tasks.cancel_when(() => @prepare(index, live_count), () => wait_until_canceled(index))
    Schedule.pass(index, draft)
  } catch failure {
    // An interrupt also fails the checks, but that's no fault of the chapter's.
    if not is_interrupted() { Schedule.cut_off(index, failure) }
  }

  schedule_changed.wake_all()
}

// Reads a chapter, decides what it needs, and checks it if it needs that.
fn Pipeline.prepare(self, index: Size, live_count: Size?) -> Draft {
  // A chapter that would leave a gap goes no further.
  claim before Numbering.refuse_gap(numbering, tested, count) {
    numbering == @numbering and tested == index and count == live_count
  }

  claim before read_chapter(_, _) { Numbering.refuse_gap returned _ }

  // This chapter's file is read once, and it's what was read that's compared and checked.
  claim read_chapter.calls.size <= 1
  claim Pipeline.compare_in_turn.calls.size <= 1 and Pipeline.approve.calls.size <= 1
  claim before read_chapter(file, at_start) {
    @has_file(index, file) and at_start == @lookups.get(index)
  }

  claim before Pipeline.compare_in_turn(pipeline, compared, text) {
    identical(pipeline, self)
      and compared == index
      and last read_chapter returned as_read
      and as_read.text == text
  }

  claim before Pipeline.approve(pipeline, file, as_read, verdict) {
    identical(pipeline, self)
      and @has_file(index, file)
      and read_chapter returned as_read
      and last Pipeline.compare_in_turn returned comparison
      and comparison.verdict == verdict
  }

  // The draft is the one that was approved, and the chapter fails just if one of the steps does.
  claim if succeeds { Pipeline.approve returned result }
  claim fails
    == (Numbering.refuse_gap failed _
      or read_chapter failed _
      or Pipeline.compare_in_turn failed _
      or Pipeline.approve failed _)
  claim if fails Failure(failure) { not failure.may_be_published }

  // A failure that depends on a correction is held back until the chapter is due or given up.
  claim if fails {
    Pipeline.compare_in_turn never returned Comparison { depends_on_correction: true, .. }
      or wait_until_due(index) returned _
  }

  @numbering.refuse_gap(index, live_count)
  file = @files[index].path()
  as_read = read_chapter(file, @lookups[index])
  comparison = @compare_in_turn(index, as_read.text)
  @approve(file, as_read, comparison.verdict) catch failure {
    // If that correction gets no receipt, this chapter is given up before it's due.
    if comparison.depends_on_correction { wait_until_due(index) }
    fail failure
  }
}

// Waits until the earlier chapters have been read and compared, but not for their checks, and then
// compares this one with the live book. Fails if the task is canceled first.
fn Pipeline.compare_in_turn(self, index: Size, text: [u8]) -> Comparison {
  // The result is what the catalog said of this chapter's text and number, once and in its turn.
  claim Catalog.compare.calls.size <= 1
  claim before Catalog.compare(number, compared, is_named) {
    turns.wait_for(index) returned true
      and @has_number(index, number)
      and compared == text
      and is_named == @revisions.any(span => span.first <= number <= span.last)
  }

  claim if succeeds { Catalog.compare returned result }
  claim fails == turns.wait_for returned false
  claim if fails Failure(failure) { not failure.may_be_published }

  // The next chapter gets its turn just if this one wasn't refused.
  claim turns.end.calls.size == if succeeds and result.verdict is :needs(_) { 1 } else { 0 }
  claim before turns.end(ended) { ended == index and Catalog.compare returned _ }

  if not turns.wait_for(index) { fail Failure { reason: "it was stopped" } }

  number = @numbering.numbers[index]
  is_named = @revisions.any(span => span.first <= number <= span.last)
  comparison = Catalog.compare(number, text, is_named)

  // A refused chapter keeps the turn, so that the later ones are canceled without being checked.
  if comparison.verdict is :needs(_) { turns.end(index) }
  comparison
}

// Makes a chapter's draft, unless the catalog refused it or it fails the checks that it needs.
fn Pipeline.approve(self, file: Path, take as_read: Snapshot, verdict: Verdict) -> Draft {
  // The draft has the text that was read, and what the catalog said of it.
  claim if succeeds {
    result.text == as_read.text
      and result.source == as_read.stat
      and verdict == :needs(result.action)
  }

  // It passed its checks, unless it's unchanged. Then they're run just if that was asked for.
  claim if succeeds {
    (Checks.run returned _) == (result.action is not :skip or @rechecks)
  }

  // It's this file and text that are checked, once, and not if the catalog refused them.
  claim Checks.run.calls.size <= 1
  claim before Checks.run(used, checked, snapshot) {
    used == @checks and checked == file and snapshot == as_read and verdict is :needs(_)
  }

  claim fails == (verdict is not :needs(_) or Checks.run failed _)
  claim if fails Failure(failure) {
    Verdict.action(verdict) failed failure or Checks.run failed failure
  }

  action = verdict.action()
  if action is not :skip or @rechecks { @checks.run(file, as_read) }

  Draft { text: as_read.text, source: as_read.stat, action }
}

fn wait_until_due(index: Size) {
  claim before Schedule.is_due(watched) { watched == index }

  _ = schedule_changed.wait_until(forever, () => Schedule.is_due(index))
}

fn wait_until_canceled(index: Size) {
  claim before Schedule.is_canceled(watched) { watched == index }

  _ = schedule_changed.wait_until(forever, () => Schedule.is_canceled(index))
}

fn Pipeline.upload_chapters(self) {
  // It uploads or refuses each chapter that it takes, once, before it takes another.
  claim before Pipeline.upload(_, upload) {
    last Schedule.start_upload returned some(upload) and uploads_settled() + 1 == uploads_taken()
  }

  claim before Schedule.start_upload() { uploads_settled() == uploads_taken() }
  claim if succeeds { uploads_settled() == uploads_taken() }

  // No file is uploaded as two chapters, and a chapter is only refused if its file was uploaded.
  claim before Pipeline.upload(_, upload) {
    every Pipeline.upload(_, earlier) returned _ { earlier.draft.source != upload.draft.source }
  }

  claim before refuse_repeat(index, original) {
    last Schedule.start_upload returned some(upload)
      and upload.index == index
      and any Pipeline.upload(_, earlier) returned _ {
        @has_number(earlier.index, original) and earlier.draft.source == upload.draft.source
      }
  }

  claim never uses Service.publish except [Pipeline.upload]
  claim never uses Schedule.confirm_upload except [Pipeline.upload]

  // Only an interrupt makes it stop short of the cutoff, and it takes no chapter after that.
  claim may_go_on returned false or Schedule.is_finished returned true
  claim before Schedule.start_upload() { last may_go_on returned true }

  // The names led to different files when the run began, but one may have been moved or linked
  // since.
  var uploaded = Map<io.Stat, Number>()
  while may_go_on() and not Schedule.is_finished() {
    invariant every Pipeline.upload(_, earlier) returned _ { uploaded.has(earlier.draft.source) }

    upload = Schedule.start_upload() else {
      _ = schedule_changed.wait()
      continue
    }

    if uploaded.get(upload.draft.source) is some(original) {
      refuse_repeat(upload.index, original)
    } else {
      @upload(upload)
      uploaded[upload.draft.source] = @numbering.numbers[upload.index]
    }
  }
}

spec fn uploads_settled() -> Int { Pipeline.upload.calls.size + refuse_repeat.calls.size }

spec fn uploads_taken() -> Int {
  Schedule.start_upload.calls.count(call => call.result is some(some(_)))
}

fn refuse_repeat(index: Size, original: Number) {
  claim Schedule.cut_off.calls.size == 1
  claim before Schedule.cut_off(refused, failure) {
    refused == index and not failure.may_be_published
  }

  Schedule.cut_off(index, repeat_failure(original))
  schedule_changed.wake_all()
}

fn repeat_failure(original: Number) -> Failure {
  Failure { reason: "it's the same file as chapter {original}" }
}

fn Pipeline.upload(self, upload: Upload) {
  // The chapter is sent under its own number, unless it's unchanged, and then it's either confirmed
  // or the cutoff.
  claim Service.publish.calls.size == if upload.draft.action is :skip { 0 } else { 1 }
  claim before Service.publish(_, number, text, replaces) {
    @is_upload_of(upload, number, text, replaces)
  }

  claim before Schedule.confirm_upload(effect) {
    (effect is :revised) == (upload.draft.action is :replace(_))
      and if upload.draft.action is :skip {
        effect is :already_there
      } else {
        last Service.publish returned published and published == effect
      }
  }

  claim before Schedule.cut_off(index, failure) {
    index == upload.index and Service.publish failed failure
  }

  claim Schedule.confirm_upload.calls.size + Schedule.cut_off.calls.size == 1

  number = @numbering.numbers[upload.index]
  {
    effect: Effect = match upload.draft.action {
      :add => @service.publish(number, upload.draft.text)
      :skip => :already_there
      :replace(hash) => @service.publish(number, upload.draft.text, replaces: hash)
    }

    Schedule.confirm_upload(effect)
    progress.add("chapter {number} of {@numbering.highest()} is published")
  } catch failure {
    Schedule.cut_off(upload.index, failure)
  }

  schedule_changed.wake_all()
}
