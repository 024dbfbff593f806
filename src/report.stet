// Words the final report, which has a line for each chapter and then the result.
import printf
import ./failure { Failure }
import ./outcome { Outcome }
import ./schedule { Schedule, Stage }

// `names` has the name of each of the schedule's chapters.
pub fn text(names: [Text], outcome: Outcome, was_interrupted: Bool = false) -> Text {
  require names.size == outcome.schedule.stages.size

  // File names, checkers and the service can't add a line or control the terminal.
  claim result.bytes == lines(names, outcome, was_interrupted)
    .flat_map(line => printf.replace_control_chars(line).bytes + ['\n'])
  claim result.bytes.count(byte => byte == '\n') == lines(names, outcome, was_interrupted).size

  var printed = ""
  for line in lines(names, outcome, was_interrupted) {
    printed.add("{printf.replace_control_chars(line)}\n")
  }

  printed
}

fn lines(names: [Text], outcome: Outcome, was_interrupted: Bool) -> List<Text> {
  require names.size == outcome.schedule.stages.size
  claim result
    == chapter_lines(names, outcome)
      + [""]
      + (if was_interrupted { ["The run was interrupted."] } else { [] })
      + count_lines(outcome)
      + revision_lines(outcome.schedule)
      + cutoff_lines(names, outcome)

  var all = chapter_lines(names, outcome)
  all.push("")
  if was_interrupted { all.push("The run was interrupted.") }
  all + count_lines(outcome) + revision_lines(outcome.schedule) + cutoff_lines(names, outcome)
}

fn chapter_lines(names: [Text], outcome: Outcome) -> List<Text> {
  require names.size == outcome.schedule.stages.size

  // Apart from what's indented, each chapter has one line, in reading order.
  claim headings(result).size == names.size
  claim every i, name in names { headings(result)[i] == heading(name, i, outcome) }

  var all = List<Text>()
  for index, stage in outcome.schedule.stages {
    all.push(heading(names[index], index, outcome))
    if stage is :failed(failure) { all.append(indented(failure.details)) }
  }

  all
}

spec fn headings(all: [Text]) -> [Text] { all.filter(line => not is_indented(line)) }
spec fn is_indented(line: Text) -> Bool { line.bytes.first() == ' ' }

fn indented(details: Str) -> List<Text> {
  claim headings(result).is_empty()

  details.trim_end().lines().map(line => "    {line.replace("\t", " ")}")
}

fn heading(name: Str, index: Size, outcome: Outcome) -> Text {
  require index < outcome.schedule.stages.size
  claim not is_indented(result)

  // A chapter that the service said it had never reads as new.
  spec number = outcome.numbering.numbers[index]
  spec is_live = number <= (outcome.live_count else 0)
  claim if is_live { result != "{number}. {name}: published" }

  // A chapter with no receipt can't pass for unpublished if the service said that it has its
  // number.
  spec own = outcome.schedule.stages[index]
  spec is_marked = own is not :published(_) and is_live
  claim result
    == "{number}. {name}: {describe(own, is_live)}"
      + if is_marked { " (an earlier run published this number)" } else { "" }

  stage = outcome.schedule.stages[index]
  var line = "{outcome.number(index)}. {name}: {describe(stage, outcome.is_live(index))}"
  if stage is not :published(_) and outcome.is_live(index) {
    line.add(" (an earlier run published this number)")
  }

  line
}

fn describe(stage: Stage, is_live: Bool) -> Text {
  // Whatever a failure's reason says, the first word tells the truth.
  claim (result == "published") == (stage is :published(:added) and not is_live)
  claim (result == "already published")
    == (stage is :published(:already_there) or (stage is :published(:added) and is_live))
  claim (result == "revised") == (stage is :published(:revised))
  claim (result == "canceled") == (stage is :canceled)
  claim result.starts_with("FAILED: ")
    == (stage is :failed(failure) and not failure.may_be_published)
  claim result.starts_with("UNCONFIRMED: ")
    == (stage is :failed(failure) and failure.may_be_published)
  claim if stage is :failed(failure) { result.ends_with(failure.reason) }
  claim (result == "unfinished") == (stage is :pending | :checking | :waiting(_) | :uploading)

  match stage {
    // After a lost reply, an upload can't tell whether it stored the chapter or found it there.
    :published(:added) if not is_live => "published"
    :published(:added | :already_there) => "already published"
    :published(:revised) => "revised"
    :failed(failure) if failure.may_be_published => "UNCONFIRMED: {failure.reason}"
    :failed(failure) => "FAILED: {failure.reason}"
    :canceled => "canceled"
    :pending | :checking | :waiting(_) | :uploading => "unfinished"
  }
}

fn count_lines(outcome: Outcome) -> List<Text> {
  // The number is the tally's, and the words "at least" are there just if it's a lower bound.
  // Both numbers are plain digits, like the chapters' own.
  spec size = outcome.schedule.stages.size
  spec total = if size == 1 { "1 chapter" } else { "{size} chapters" }
  claim result.first() == match outcome.tally() {
    :exactly(count) => "Published {count} of {total}."
    :at_least(count) => "Published at least {count} of {total}."
  }

  claim result.size == if outcome.tally() is :at_least(_) { 2 } else { 1 }

  listed = chapters_in_words(outcome.schedule.stages.size)
  match outcome.tally() {
    :exactly(count) => ["Published {count} of {listed}."]
    :at_least(count) => [
      "Published at least {count} of {listed}.",
      "The service didn't say what it already has.",
    ]
  }
}

fn revision_lines(schedule: Schedule) -> List<Text> {
  // There's a line just if a chapter was revised, and its number is in plain digits.
  claim match schedule.stages.count(stage => stage is :published(:revised)) {
    0 => result.is_empty()
    1 => result == ["Revised 1 chapter."]
    count => result == ["Revised {count} chapters."]
  }

  count = schedule.stages.count(stage => stage is :published(:revised))
  if count == 0 { [] } else { ["Revised {chapters_in_words(count)}."] }
}

// Unlike `with_noun`, this writes no separators.
fn chapters_in_words(count: Int) -> Text {
  if count == 1 { "1 chapter" } else { "{count} chapters" }
}

fn cutoff_lines(names: [Text], outcome: Outcome) -> List<Text> {
  require names.size == outcome.schedule.stages.size

  // A cutoff is named just if a chapter failed, and it's the earliest one that did. It's said to
  // have moved just if another failed too, and the editor is warned just if the service may have
  // it.
  spec stages = outcome.schedule.stages
  claim match stages.find_where(stage => stage is :failed(_)) {
    none => result.is_empty()
    some(first) => {
      own_number = outcome.numbering.numbers[first]
      has_moved = any i, stage in stages { stage is :failed(_) and i != first }
      is_in_doubt = stages[first] is :failed(why) and why.may_be_published
      is_correction = stages[first] is :failed(cause) and cause.is_correction
      result.size == 1 + Int(has_moved) + Int(is_in_doubt)
        and result[0] == "The cutoff is chapter {own_number} ({names[first]})."
        and (not has_moved or result[1].starts_with("The cutoff moved back: "))
        and (not is_in_doubt
          or result[result.size - 1].starts_with(
            if is_correction {
              "The service may have revised chapter {own_number}."
            } else {
              "The service may have published chapter {own_number}."
            }
          ))
    }
  }

  schedule = outcome.schedule
  failure = schedule.cutoff_failure() else return []

  number = outcome.number(schedule.cutoff)
  var all: List<Text> = ["The cutoff is chapter {number} ({names[schedule.cutoff]})."]
  if not schedule.former_cutoffs.is_empty() {
    // The first former cutoff is the other chapter that failed.
    prove schedule.former_cutoffs.has(schedule.former_cutoffs[0])
    former = schedule.former_cutoffs.map(index => "chapter {outcome.number(index)}").join(", then ")
    all.push("The cutoff moved back: it was {former}, until chapter {number} failed too.")
  }

  if failure.may_be_published {
    done = if failure.is_correction { "revised" } else { "published" }
    all.push("The service may have {done} chapter {number}. It's safe to run this again.")
  }

  all
}
