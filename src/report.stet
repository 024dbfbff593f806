// Words the final report, which has a line for each chapter and then the result.
import printf
import ./failure { Failure }
import ./schedule { Schedule, Stage }

// `names` has the name of each of the schedule's chapters.
pub fn text(names: [Text], schedule: Schedule, was_interrupted: Bool = false) -> Text {
  var lines = List<Text>()
  for index, stage in schedule.stages {
    lines.push("{index + 1}. {names[index]}: {describe(stage)}")
    if stage is :failed(failure) {
      for line in failure.details.trim_end().lines() { lines.push("    {line.replace("\t", " ")}") }
    }
  }

  lines.push("")
  if was_interrupted { lines.push("The run was interrupted.") }
  lines.append(summary(names, schedule))

  // File names, checkers and the service mustn't be able to control the terminal.
  lines.map(line => "{printf.replace_control_chars(line)}\n").join("")
}

fn describe(stage: Stage) -> Text {
  match stage {
    :published(true) => "published"
    :published(false) => "already published"
    :failed(failure) if failure.may_be_published => "UNCONFIRMED: {failure.reason}"
    :failed(failure) => "FAILED: {failure.reason}"
    :canceled => "canceled"
    :pending | :checking | :waiting(_) | :uploading => "unfinished"
  }
}

fn summary(names: [Text], schedule: Schedule) -> List<Text> {
  var lines: List<Text> = [
    "Published {schedule.due} of {names.size.with_noun("chapter", "chapters")}.",
  ]
  failure = schedule.cutoff_failure() else return lines

  number = schedule.cutoff + 1
  lines.push("The cutoff is chapter {number} ({names[schedule.cutoff]}).")
  if not schedule.former_cutoffs.is_empty() {
    former = schedule.former_cutoffs.map(index => "chapter {index + 1}").join(", then ")
    lines.push("The cutoff moved back: it was {former}, until chapter {number} failed too.")
  }

  if failure.may_be_published {
    lines.push("The service may have published chapter {number}. It's safe to run this again.")
  }

  lines
}
