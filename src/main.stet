import cli
import client
import exec
import io
import sockets
import system
import tasks
import web
import ./chapter_file { Lookup }
import ./check_command { CheckError, Checker }
import ./checks { Checks }
import ./numbering { NameError, Numbering }
import ./outcome { Outcome }
import ./pipeline { Pipeline }
import ./progress { Progress }
import ./report
import ./schedule { Schedule }
import ./service { Service }
import ./span { Span }

// Checks a book's chapters in parallel, and publishes them in reading order, up to the first one
// that fails.
data Options {
  chapters: Chapters,             // the whole book so far, in reading order unless --numbered
  book: BookName,                 // the book's name at the service
  checks: CommandLines,           // a checker, which is given a chapter's path as its last argument
  numbered: Bool,                 // number each chapter by the first digits in its file's name
  revisions: List<Span>,          // a published chapter to correct, or a range such as 2-5
  recheck: Bool,                  // check the chapters that are published and unchanged, too
  jobs: Count = 4,                // how many chapters to check at once
  buffer: Size = 8,               // how many chapters may get ahead of the one that's due
  check_timeout: Timeout = 1m,    // the time limit for one checker on one chapter
  upload_timeout: Timeout = 30s,  // the time limit for one attempt at an upload
  attempts: Count = 5,            // how many times to try each upload
}

Options is cli.Cli {
  chapters as "CHAPTER",
  book as "--book NAME",
  checks as "--check COMMAND",
  revisions as "--revise N[-M]",
  jobs as "-j --jobs N"
}

type Chapters = List<cli.File> where it.size > 0
type CommandLines = List<Text> where it.size > 0, "is needed at least once"

type BookName = Text
  where not it.is_empty() and web.path_safe(it) == it, "has to fit in one part of a URL's path"

type Count = Int where it >= 1
type Timeout = Duration where it > 0s, "has to be more than 0s"

table Exit      | code: u8 {
  all_published | 0
  cut_off       | 1
  bad_usage     | 2
  unconfirmed   | 3
  report_lost   | 4
}

data BadUsage { message: LogLine }

fn configure(options: Options) -> Pipeline {
  // Each chapter on the command line is used, under the number in its name or that of its place.
  claim if succeeds and options.numbered {
    is_permutation(result.files, options.chapters)
      and numbering.is_named_for(result.files, result.numbering.numbers)
  }

  claim if succeeds and not options.numbered {
    result.files == options.chapters
      and every i, number in result.numbering.numbers { number == i + 1 }
  }

  // Each checker and limit on the command line is the one that's used.
  claim if succeeds {
    result.checks.checkers.size == options.checks.size
      and every i, line in options.checks { Checker.parse(line) == result.checks.checkers[i] }
  }

  claim if succeeds {
    result.service.book == options.book
      and result.revisions == options.revisions
      and result.rechecks == options.recheck
      and result.jobs == options.jobs
      and result.buffer_size == options.buffer
      and result.checks.timeout == options.check_timeout
      and result.service.timeout == options.upload_timeout
      and result.service.max_attempts == options.attempts
  }

  claim if succeeds {
    every span in result.revisions { is_listed(span, result.numbering) }
  }

  // The chapters that count as found are the ones whose files were compared.
  claim if succeeds { refuse_repeats(result.files, result.lookups) returned _ }

  (files, chapter_numbers) = if options.numbered {
    numbering.by_name(options.chapters) catch e { fail bad_name(e) }
  } else {
    (options.chapters, Numbering.by_place(options.chapters.size))
  }

  lookups = files.map(file => Lookup.of(file.path()))
  refuse_repeats(files, lookups)
  checkers = options.checks.map(line => Checker.parse(line) catch e { fail bad_check(line, e) })
  refuse_unlisted(options.revisions, chapter_numbers)

  api = web.from_env(url: "PUBLISH_URL", bearer: "PUBLISH_TOKEN") catch e {
    fail BadUsage { message: "{e}" }
  }

  Pipeline {
    files,
    numbering: chapter_numbers,
    lookups,
    checks: Checks { checkers, timeout: options.check_timeout },
    revisions: options.revisions,
    rechecks: options.recheck,
    service: Service {
      api,
      book: options.book,
      max_attempts: options.attempts,
      timeout: options.upload_timeout,
    },
    jobs: options.jobs,
    buffer_size: options.buffer,
  }
}

fn bad_name(error: NameError) -> BadUsage {
  message: LogLine = match error {
    :repeated(number, one, other) => "both {one} and {other} have the number {number}"
    :no_number(name) => "there's no number in the name of {name}"
    :out_of_range(name) => "the number in {name} is 0, or is too large"
  }

  BadUsage { message }
}

spec fn is_listed(span: Span, chapter_numbers: Numbering) -> Bool {
  every number in span.first..=span.last { chapter_numbers.numbers.has(number) }
}

fn refuse_unlisted(revisions: [Span], chapter_numbers: Numbering) {
  claim succeeds == every span in revisions { is_listed(span, chapter_numbers) }

  end = chapter_numbers.highest()
  if revisions.first_where(span => span.last > end) is some(span) {
    fail BadUsage { message: "--revise names chapter {span.last}, but the list ends at {end}" }
  }

  listed = Set.of(chapter_numbers.numbers)
  for span in revisions {
    for number in span.first..=span.last {
      if not listed.has(number) {
        fail BadUsage { message: "--revise names chapter {number}, which isn't in the list" }
      }
    }
  }
}

fn bad_check(line: Str, error: CheckError) -> BadUsage {
  message: LogLine = match error {
    :bare_operator | :break_after_comment => {
      problem = "the check `{line}` has one of & | ; < > or a line break outside quotes"
      advice = "Give each program its own --check, or quote the character."
      system.unquoted_line("{problem}, but no shell runs it. {advice}")
    }
    :misses_path => {
      problem = "the shell would take the path as $0, so this check would never see the chapter"
      system.unquoted_line("{problem}. Add a word at its end: `{line} sh`")
    }
    :open_quote | :no_program => "--check {line} has no program, or an open quote"
  }

  BadUsage { message }
}

// A file that's listed twice, under any names, would be published twice.
fn refuse_repeats(files: [cli.File], lookups: [Lookup]) {
  var names = Map<Identity, Text>()
  for index, file in files {
    identity = Identity.of(file, lookups[index])
    if names.get(identity) is some(earlier) {
      fail BadUsage { message: "{earlier} and {file.text()} are the same file" }
    }

    names[identity] = file.text()
  }
}

// A chapter that can't be found isn't refused here, so that the earlier ones are still published.
// It fails in its turn, and its name is all that there is to go by.
type Identity = found(device: Int, inode: Int) | not_found(name: Text)

fn Identity.of(file: cli.File, lookup: Lookup) -> Identity {
  match lookup {
    :found(stat) => :found(stat.device, stat.inode)
    :not_found(_) => :not_found(file.text().trim_prefix("./"))
  }
}

fn exit_for(schedule: Schedule) -> Exit {
  claim (result is :all_published) == every stage in schedule.stages { stage is :published(_) }
  claim (result is :unconfirmed)
    == (schedule.stages.get(schedule.cutoff) is some(:failed(failure)) and failure.may_be_published)
  claim result is :all_published | :unconfirmed | :cut_off

  if schedule.due == schedule.stages.size { return :all_published }
  if schedule.cutoff_failure() is some(failure) and failure.may_be_published {
    :unconfirmed
  } else {
    :cut_off
  }
}

fn deliver(pipeline: Pipeline) -> u8 {
  // There's one delivery, and one report, which is of that delivery.
  claim Pipeline.run.calls.size == 1 and print_report.calls.size == 1
  claim before print_report(files, outcome, _) {
    files == pipeline.files and Pipeline.run(pipeline) returned outcome
  }

  claim print_report returned result
  claim never uses Stdout except [print_report]

  // Nothing is logged straight to standard error until the report. That would stop every task for
  // as long as nobody reads it, while their time limits ran out. The pool is kept quiet below.
  claim never uses Log except [print_report, Http]

  // After a signal there's time for the upload that's under way, and for the checkers to exit.
  grace = pipeline.service.timeout + checks.grace + 15s
  (code, received) = sockets.until_signal([:int, :term, :hup], grace, () => {
    // The service's client logs each failed attempt, so the pool needn't.
    outcome = with Http = client.new_pool(quiet: true), Progress = progress.new() {
      progress.write_during(() => pipeline.run())
    }

    // Signals are still caught here, so one that comes just as the delivery ends loses no report.
    print_report(pipeline.files, outcome, was_interrupted: tasks.is_canceled())
  })

  // Shells expect a program to end by the signal that it received.
  if received is some(signal) { Signals.exit_with_signal(signal) }
  code
}

// Returns the exit code.
fn print_report(files: [cli.File], outcome: Outcome, was_interrupted: Bool) -> u8 {
  // What's printed is the report of this outcome, and the exit code agrees with it.
  claim io.write_stdout.calls.size == 1
  claim never uses Stdout except [io.write_stdout]
  claim before io.write_stdout(bytes) {
    bytes == report.text(files.map(file => Text(file.text())), outcome, was_interrupted).bytes
  }

  claim result == if io.write_stdout failed _ { 4 } else { exit_for(outcome.schedule).code }

  text = report.text(files.map(file => Text(file.text())), outcome, was_interrupted)
  tasks.uncanceled(forever, () => io.write_stdout(text)) catch e {
    return io.report(Exit.report_lost.code, "deliver: the report was lost: {e}")
  }

  exit_for(outcome.schedule).code
}

// The functions whose claims describe them are the only ways to reach the service or a checker.
claim never uses network except [web.Client.send, exec.run_streaming, progress.write_during]
claim never uses web.Client.send except [Service.list_chapters, Service.attempt]
claim never uses Service.attempt except [Service.publish]
claim never uses Service.publish except [Pipeline.run]
claim never uses Pipeline.run except [deliver]
claim never uses programs except [exec.run_streaming, Exec.standard_stream]
claim never uses exec.run_streaming except [checks.run_checker]
claim never uses checks.run_checker except [Checks.run]

fn main() -> u8 {
  claim deliver.calls.size <= 1
  claim before configure(options) { cli.read<Options> returned options }
  claim before deliver(pipeline) {
    any configure(_) returned configured { identical(configured, pipeline) }
  }

  claim if result == 0 { deliver returned 0 or cli.report returned 0 }

  options = cli.read<Options>("deliver") catch e { return cli.report(e) }
  pipeline = configure(options) catch e {
    return io.report(Exit.bad_usage.code, "deliver: {e.message}")
  }

  deliver(pipeline)
}
