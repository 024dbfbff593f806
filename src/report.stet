// Words the final report, which has a line for each chapter and then the result.
import printf
import ./failure { Failure }
import ./outcome { Outcome }
import ./schedule { Schedule, Stage }

// `names` has the name of each of the schedule's chapters.
pub fn text(names: [Text], outcome: Outcome, was_interrupted: Bool = false) -> Text {
  var lines = List<Text>()
  for index, stage in outcome.schedule.stages {
    var entry = "{index + 1}. {names[index]}: {describe(stage)}"
    if stage is not :published(_) and outcome.was_published_earlier(index) {
      entry.add(" (an earlier run published this number)")
    }

    lines.push(entry)
    if stage is :failed(failure) {
      for line in failure.details.trim_end().lines() { lines.push("    {line.replace("\t", " ")}") }
    }
  }

  lines.push("")
  if was_interrupted { lines.push("The run was interrupted.") }
  lines.append(summary(names, outcome))

  // File names, checkers and the service mustn't be able to control the terminal.
  lines.map(line => "{printf.replace_control_chars(line)}\n").join("")
}

fn describe(stage: Stage) -> Text {
  match stage {
    :published(true) => "published"
    :published(false) => "already published"
    :failed(failure) if failure.may_be_published => "UNCONFIRMED: {failure.reason}"
    :failed(failure) => "FAILED: {failure.reason}"
    :canceled => "canceled"
    :pending | :checking | :waiting(_) | :uploading => "unfinished"
  }
}

fn summary(names: [Text], outcome: Outcome) -> List<Text> {
  listed = names.size.with_noun("chapter", "chapters")
  var lines: List<Text> = match outcome.tally() {
    :exactly(count) => ["Published {count} of {listed}."]
    :at_least(count) => [
      "Published at least {count} of {listed}.",
      "The service didn't say what it already has.",
    ]
  }

  schedule = outcome.schedule
  failure = schedule.cutoff_failure() else return lines

  number = schedule.cutoff + 1
  lines.push("The cutoff is chapter {number} ({names[schedule.cutoff]}).")
  if not schedule.former_cutoffs.is_empty() {
    former = schedule.former_cutoffs.map(index => "chapter {index + 1}").join(", then ")
    lines.push("The cutoff moved back: it was {former}, until chapter {number} failed too.")
  }

  if failure.may_be_published {
    lines.push("The service may have published chapter {number}. It's safe to run this again.")
  }

  lines
}
