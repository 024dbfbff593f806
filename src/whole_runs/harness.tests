// What the tests in this folder share, apart from the fake service, which is in press.tests.
import exec { Script }
import server/scenarios { CommandResult, Peers, write_file }
import ../main { with_program }
import ./press { Press }

with scenarios
with Peers = Press {}

// ## Setting up a book

// What's at the service and on the disk when a test begins.
pub data Book {
  live: List<Text> = [],
  // These are written to 1.md, 2.md and so on, with `prefix` in front of each name.
  files: List<Text>,
  prefix: Text = "",
  // How long `grep` takes on each file.
  check_time: Duration = 0s,
  lists_hashes: Bool = true,
}

pub fn with_book(book: Book, scene: fn()) {
  with_program(() => {
    Peers.chapters = book.live
    Peers.lists_hashes = book.lists_hashes
    for index, text in book.files {
      write_chapter("{book.prefix}{index + 1}.md", text, book.check_time)
    }

    scene()
  })
}

// ## Checking with `grep`, which passes a text that begins with #

pub const grep_command = "--book tale --check 'grep -q ^#'"
pub const numbered_command = "{grep_command} --numbered"

// Writes a file, and has `grep` answer as the real one would.
pub fn write_chapter(name: Str, text: Str, check_time: Duration = 0s) {
  write_file(name, text)
  script_grep(name, check_time, code: if text.starts_with("#") { 0 } else { 1 })
}

pub fn script_grep(name: Str, time: Duration, code: Int = 0) {
  Exec.register("grep", Script { code, steps: [:sleep(time)] }, ["-q", "^#", name])
}

pub const live_command = "{grep_command} 1.md 2.md 3.md 4.md"
pub const live_texts: List<Text> = ["# One", "# Two", "# Three"]

// The service has three chapters, and the files hold those and a fourth, but with `second` in 2.md.
pub fn live_book(second: Str, check_time: Duration = 0s) -> Book {
  Book { live: live_texts, files: ["# One", second, "# Three", "# Four"], check_time }
}

// ## Checking a new book of five chapters with `spell`, which each test has to script

pub const texts: List<Text> = ["one", "two", "three", "four", "five"]
pub const five_chapters = Book { files: texts }
pub const spell_command = "--book tale --check spell 1.md 2.md 3.md 4.md 5.md"

// Gives each chapter's check a number of seconds to take, and an exit code.
pub fn script_spell(plans: [(Int, Int)]) {
  for index, (seconds, code) in plans {
    script = Script { code, steps: [:sleep(1s * seconds), :stdout("checked\n")] }
    Exec.register("spell", script, ["{index + 1}.md"])
  }
}

// ## Generated inputs

pub type Position = Int where 0 <= it < 5  // An index among five chapters.
pub type LiveCount = Int where 0 <= it <= 6
pub type Seconds = Int where 0 <= it <= 5
pub type Small = Int where 0 <= it <= 4

// Few enough texts that they often coincide. One fails the check.
pub table Wording | text: Str {
  a               | "# A"
  b               | "# B"
  c               | "# C"
  d               | "# D"
  bad             | "E"
}

// ## Looking at what a run did

pub const mark = "(an earlier run published this number)"

pub fn checked_files() -> List<Text> { Exec.calls.map(words => words[words.size - 1]).sorted() }

// The command line was refused with a message, before any checker or call to the service.
pub fn expect_nothing_done(run: CommandResult) {
  expect run.exit_code == 2 and run.stdout == "" and run.stderr != ""
  expect Exec.calls.is_empty() and Peers.questions == 0 and Peers.uploads == 0
}

// Holds a report against the service, which had `live_count` chapters when the run began.
pub fn expect_true_report(report: Str, live_count: Int = 0) {
  lines = report.lines().filter(line => line.contains(".md: "))
  is_lower_bound = report.contains("at least")
  var receipts = 0, in_doubt = 0
  for index, line in lines {
    has_receipt = line.ends_with(": published") or line.ends_with(": already published")
    is_marked = line.ends_with(" {mark}")
    expect is_marked == (index < live_count and not has_receipt and not is_lower_bound)
    if has_receipt { receipts += 1 }

    if index < live_count { continue }

    is_live = index < Peers.chapters.size
    if line.contains("UNCONFIRMED") {
      if is_live { in_doubt += 1 }
    } else {
      expect has_receipt == is_live
    }
  }

  expect lines.size == 5
  if is_lower_bound {
    expect receipts < 5 and report.contains("""
      Published at least {receipts} of 5 chapters.
      The service didn't say what it already has.
      """)
  } else {
    expect report.contains("Published {min(Peers.chapters.size, 5) - in_doubt} of 5 chapters.")
    expect not report.contains("didn't say")
  }
}

// A plain model of how long the chapters up to the cutoff take, which later ones mustn't add to.
// Each check starts as soon as a job and a place in the buffer are free, and each upload as soon as
// its chapter has passed and the one before is published.
pub fn seconds_to_end(check_times: [Int], upload_times: [Int], jobs: Int, buffer: Int) -> Int {
  var job_free_at = List.filled(jobs, 0), done_at = List<Int>()
  for index, check_time in check_times {
    job_free_at.sort()
    has_room_at = if index > buffer { done_at[index - buffer - 1] } else { 0 }
    checked_at = max(job_free_at[0], has_room_at) + check_time
    job_free_at[0] = checked_at
    done_at.push(max(checked_at, done_at.last() else 0) + upload_times[index])
  }

  done_at.last() else 0
}
