// Runs the delivery. Several tasks check chapters and one uploads them, as the schedule allows.
import cli
import tasks
import ./checks { Checks }
import ./outcome { Outcome }
import ./schedule { Schedule, Upload }
import ./service { Service }

pub data Pipeline {
  files: List<cli.File>,
  checks: Checks,
  service: Service,
  jobs: Int,
  buffer_size: Size,
}

shared port Progress = Schedule {
  has_checks_to_start,
  is_finished,
  is_canceled,
  start_check,
  pass,
  start_upload,
  confirm_upload,
  cut_off,
  snapshot,
}

// This has to be woken after each change that another task may be waiting for.
const progressed = tasks.Notify.new()

// Returns once every checker has exited. Canceling the task stops the checkers and starts nothing
// more, but waits for the reply to an upload that's been sent.
pub fn Pipeline.run(self) -> Outcome {
  claim before Service.publish(_, _, _) { Service.count_chapters returned _ }

  with Progress = Schedule.new(@files.size, @buffer_size) {
    (earlier_count, _) = tasks.all(
      () => {
        // The uploads wait for this, or one whose reply was lost could pass for an earlier run's.
        count = @service.count_chapters()
        @upload_chapters()
        count
      },
      () => tasks.each_index(min(@jobs, @files.size), _ => @check_chapters()),
    )
    Outcome { schedule: Progress.snapshot(), earlier_count }
  }
}

fn Pipeline.check_chapters(self) {
  while tasks.may_wait() and Progress.has_checks_to_start() {
    if Progress.start_check() is some(index) { @check(index) } else { _ = progressed.wait() }
  }
}

fn Pipeline.check(self, index: Size) {
  {
    text = tasks.cancel_when(
      () => @checks.run(@files[index].path()),
      () => {
        _ = progressed.wait_until(forever, () => Progress.is_canceled(index))
      },
    )
    Progress.pass(index, text)
  } catch failure {
    // An interrupt also fails the checks, but that's no fault of the chapter's.
    if not tasks.is_canceled() { Progress.cut_off(index, failure) }
  }

  progressed.wake_all()
}

fn Pipeline.upload_chapters(self) {
  while tasks.may_wait() and not Progress.is_finished() {
    if Progress.start_upload() is some(upload) { @upload(upload) } else { _ = progressed.wait() }
  }
}

fn Pipeline.upload(self, upload: Upload) {
  number = upload.index + 1
  {
    Progress.confirm_upload(@service.publish(number, upload.text))
    Log.line("chapter {number} of {@files.size} is published")
  } catch failure {
    Progress.cut_off(upload.index, failure)
  }

  progressed.wake_all()
}
