import sim
import ./helpers { blank_draft }

const typo = Failure { reason: "a typo" }

fn Schedule.start_all(edit self) -> List<Size> {
  var started = List<Size>()
  while @start_check() is some(index) { started.push(index) }
  started
}

fn Schedule.upload_all(edit self) -> List<Size> {
  var uploaded = List<Size>()
  while @start_upload() is some(upload) {
    uploaded.push(upload.index)
    @confirm_upload(:added)
  }

  uploaded
}

test "chapters that finish early wait for the one that's due" {
  var schedule = Schedule.new(5, 2)
  expect schedule.start_all() == [0, 1, 2]

  schedule.pass(2, blank_draft())
  schedule.pass(1, blank_draft())
  expect schedule.upload_all() == [] and schedule.start_all() == []

  schedule.pass(0, blank_draft())
  expect schedule.upload_all() == [0, 1, 2] and schedule.start_all() == [3, 4]
}

test "with no buffer, chapters go one at a time" {
  var schedule = Schedule.new(2, 0)
  for index in 0..2 {
    expect schedule.start_all() == [index]
    schedule.pass(index, blank_draft())
    expect schedule.upload_all() == [index]
  }

  expect schedule.is_finished()
}

test "an earlier failure moves the cutoff, and a later one doesn't" {
  var schedule = Schedule.new(6, 4)
  _ = schedule.start_all()
  schedule.cut_off(3, typo)
  schedule.cut_off(1, typo)
  schedule.cut_off(2, typo)
  schedule.pass(4, blank_draft())
  schedule.pass(0, blank_draft())

  expect schedule.upload_all() == [0] and schedule.is_finished()
  expect schedule.cutoff == 1 and schedule.former_cutoffs == [3]
  expect schedule.stages
    == [:published(:added), :failed(typo), :canceled, :failed(typo), :canceled, :canceled]
}

type Fate = passes | fails_check | fails_upload
type SmallBuffer = Size where it <= 4

test "in any order of events, just the chapters before the first bad one are published" (
  fates: List<Fate>,
  buffer_size: SmallBuffer,
) {
  var schedule = Schedule.new(fates.size, buffer_size), published = List<Size>()
  var checking = List<Size>(), uploading = List<Size>()
  while not schedule.is_finished() {
    checking.append(schedule.start_all())
    if schedule.start_upload() is some(upload) { uploading.push(upload.index) }
    expect checking.size + uploading.size > 0  // It's never stuck.

    choice = Sim.below(checking.size + uploading.size)
    if choice < checking.size {
      index = checking.remove(choice)
      if fates[index] is :fails_check {
        schedule.cut_off(index, typo)
      } else {
        schedule.pass(index, blank_draft())
      }
    } else if fates[uploading[0]] is :fails_upload {
      schedule.cut_off(uploading.remove(0), typo)
    } else {
      published.push(uploading.remove(0))
      schedule.confirm_upload(:added)
    }
  }

  first_bad = fates.find_where(fate => fate is not :passes) else fates.size
  expect schedule.cutoff == first_bad and published == List.filled_by(first_bad, i => i)
}
