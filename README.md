# Chapter Delivery Pipeline

`deliver` checks a book's chapters in parallel with the programs that you name, and uploads them to
a publishing service in reading order. It stops at the first chapter that fails. It skips the
chapters that are live and unchanged, and publishes the corrections that you name.

## Try it

Build it with `stet release -o out/deliver`, and keep the files in out/ together. Then, with the
fake service from the tests:

```sh
python3 test/fake_service.py 8080 & service=$!
export PUBLISH_URL=http://127.0.0.1:8080 PUBLISH_TOKEN=placeholder
book=$(mktemp -d) deliver=$PWD/out/deliver; cd "$book"
echo '# One' > 1.md; echo 'Two' > 2.md; echo '# Three' > 3.md
"$deliver" --book tale --check 'test -s' --check 'grep -q ^#' 1.md 2.md 3.md
kill $service
```

```text
1. 1.md: published
2. 2.md: FAILED: the check `grep -q ^#` exited with code 1
3. 3.md: canceled

Published 1 of 3 chapters.
The cutoff is chapter 2 (2.md).
```

Mend the chapter and run the same command again. A chapter's number is its place in the list, so
list the book in order from its first chapter, or give `--numbered`. The report goes to standard
output, and progress to standard error.

Save every chapter before you start. One whose file can't be found when the run begins fails in its
turn, even if it's there by then.

The count covers the listed chapters whose number the service has, from this run or an earlier one.
If the service already had a chapter's number, and this run neither got a receipt for it nor
skipped it, its line ends with `(an earlier run published this number)`. If the service doesn't say
what it has, the delivery goes on. Unless every chapter then gets a receipt, the report counts those
that did:

```text
Published at least 1 of 3 chapters.
The service didn't say what it already has.
```

| Option | Meaning | Default |
|-|-|-|
| `--book NAME` | The book's name at the service | required |
| `--check COMMAND` | A checker. Repeat it for more, which run in turn on each chapter | required |
| `--numbered` | Take each chapter's number from its file's name | off |
| `--revise N`, `--revise N-M` | A published chapter to correct, or a range with both its ends. Repeat it for more | none |
| `--recheck` | Check the unchanged chapters too | off |
| `-j`, `--jobs N` | How many chapters to check at once, as far as the buffer has room | 4 |
| `--buffer N` | How many chapters may be in their checks or waiting, besides the one that's due | 8 |
| `--check-timeout TIME` | The limit for one checker on one chapter | 1m |
| `--upload-timeout TIME` | The limit for one attempt at an upload | 30s |
| `--attempts N` | How many times to try each upload | 5 |

A checker's command is split into words as in a shell, but nothing is expanded. It gets the
chapter's path as its last argument, and passes the chapter by exiting with 0. No shell runs it, so
a check that has `&`, `|`, `;`, `<`, `>` or a line break outside quotes is a mistake in the command
line, unless a backslash escapes that character. Give each program a `--check` of its own, and quote
a pattern, as in `--check "grep -qE 'One|Two'"`.

**Ctrl-C,** SIGTERM or SIGHUP stops the checkers, waits for the reply to an upload that's been sent,
prints the report, and ends the program by that signal. A second Ctrl-C ends it at once.

| Exit code | Meaning |
|-|-|
| 0 | Every chapter is published |
| 1 | A chapter failed. The ones before it are published |
| 2 | The command line or a variable is wrong, and nothing was done |
| 3 | As for 1, but the service may have the chapter that failed. It's safe to run again |
| 4 | The report couldn't be written |

## Numbers from names

The shell lists `ch*.md` with ch10.md before ch2.md. With `--numbered`, the order of the list makes
no difference, and a chapter's number is the first run of the digits 0 to 9 after the last `/` in
its name. So `ch7.md`, `007.md` and `part2/07-the-39-steps.md` are each chapter 7. Chapters are
checked, uploaded and reported from the lowest number up, and `--revise` and the progress use those
numbers too.

A name with no number or with 0 is a mistake in the command line, and so are two names with the same
number.

The list may leave out the chapters that the service says it has, so `ch5.md` alone adds to a book
of four. Readers never get a gap: the chapter after any other missing number fails without being
checked or sent. For `ch4.md ch1.md ch2.md` and a new book, that gives:

```text
1. ch1.md: published
2. ch2.md: published
4. ch4.md: FAILED: chapter 3 isn't in the list, and isn't published

Published 2 of 3 chapters.
The cutoff is chapter 4 (ch4.md).
```

## Keeping a live book up to date

The service lists the hash of each chapter that it has. A readable chapter whose number is live is
the first of these that fits. A new number is checked and uploaded, whatever its text.

| The chapter | When | What happens |
|-|-|-|
| Unchanged | Its text has that number's hash | It reads `already published` in its turn. It isn't uploaded, and is only checked with `--recheck` |
| Misplaced | Its text has another number's hash | It fails with `its text is published as chapter M`, the lowest such number |
| A correction | `--revise` names it | It's checked, replaces the published text in its turn, and reads `revised` |
| Changed | Otherwise | It fails with `it differs from the published text, and --revise doesn't name it` |

So after you fix a typo in 2.md and add 4.md, `--revise 2` gives:

```text
1. 1.md: already published
2. 2.md: revised
3. 3.md: already published
4. 4.md: published

Published 4 of 4 chapters.
Revised 1 chapter.
```

Naming an unchanged or new chapter has no effect, so the same command is safe to run again. A number
outside the list is a mistake in the command line. Any failure cancels the later chapters, including
corrections and unchanged ones.

If the service doesn't list one hash for each chapter, every chapter is checked and uploaded, and
nothing is replaced. Standard error then says that `--revise` can't be used, if you gave it.

## Limits

- `--numbered` takes the first number in a name, so `book2-ch7.md` is chapter 2. It refuses one
  above 2^63 - 1.
- An UNCONFIRMED upload of a new number isn't counted, so the service may have one more chapter than
  the count says.
- Checkers get the file itself, so a folder or a link on the way to it mustn't be swapped during a
  run, or unchecked text may be published.
- A file is known by its inode, size and modification time. So one that's both edited and moved or
  linked to a later chapter's name during a run is another file, and both texts may be published.
- A correction can't give a chapter the very text that another has, since it then counts as
  misplaced. So two live chapters can't be swapped in one run.
- Only the first 16 MiB of what the service lists is read, which is about 240,000 hashes. A longer
  answer counts as none.
- Time limits run on while the command is suspended, so after Ctrl-Z a checker that passed can be
  reported as timed out.
- The service is asked what it has once, before the uploads, so the report may miss what another run
  publishes meanwhile.
- A very high `--jobs` under a low limit on open files can fail a chapter, with the reason given.

## The publishing service

PUBLISH_URL has to be https, or on this machine. One call uploads a chapter, and its body is the
chapter's bytes:

    PUT {PUBLISH_URL}/books/{book}/chapters/{number}
    Authorization: Bearer {PUBLISH_TOKEN}

Numbers start at 1. Such a call never replaces a text, which is what makes a repeat harmless. Every
attempt at a correction, and no other upload, also has `If-Match: "HASH"`, with the hash that the
service listed for that number. The service only replaces the text that has that hash.

| Answer | Meaning | What `deliver` does |
|-|-|-|
| 201 with `{"sha256": "…"}`, the text's hash in lower-case hex | It's now published | Goes on |
| 200 with the same receipt | That text was already published there, or has now replaced the one in If-Match | Goes on |
| 409 | Another text has that number, or an earlier chapter is missing | Stops, and reports FAILED whatever earlier attempts got |
| 412 to a correction | That number has neither the listed text nor the new one | The same as for 409 |
| 408, 429, 5xx, no answer, or a 2xx without the right receipt | A temporary failure | Retries |
| Anything else | A refusal | Stops |

The other call asks what the service has, before the first check. It has the same `--attempts`,
`--upload-timeout` and waits as one upload.

    GET {PUBLISH_URL}/books/{book}
    Authorization: Bearer {PUBLISH_TOKEN}

| Answer | Meaning | What `deliver` does |
|-|-|-|
| 200 with `{"chapters": 2, "sha256": ["…", "…"]}` | It has chapters 1 to 2 now, with those hashes in order. For a book that it's never heard of, that's 0 | Counts them, and compares the texts |
| The same, but without one hash of 64 lower-case hex digits for each chapter | It has that many | Counts them |
| 408, 429, a 5xx other than 501, no answer, or a 2xx that isn't such a count | A temporary failure | Retries, and then goes on without |
| Anything else, including 404 | It won't tell | Goes on without |

## What's proved, and what's tested

Each part below is proved by itself, and claims on the calls between the parts join them up. No
single claim spans a whole run, since a proof can't follow a value from one task to another. The
proofs take Stet's libraries as given, and say what happens to a run that doesn't panic or hang.

Proved of the command (src/main.stet):
- It delivers at most once, with the chapters, checkers, book, named numbers and limits from its
  options. It has no other way to call the service or to run a program than those below.
- With `--numbered`, each listed file gets the number in its name. Without it, that's its place.
- What it writes to standard output after a delivery is the report of that delivery. The delivery
  only gets the exit code for success if every chapter has a receipt or was skipped as unchanged.

Proved of the numbers (src/numbering.stet):
- A name's number is read from its first run of digits after the last `/`.
- With `--numbered`, the numbers are refused just if a name has none that can be used, or two have
  the same. Otherwise the files are put in the order of their numbers. Neither depends on the order
  of the list.
- A chapter is refused for a gap just if the number before it is neither listed nor one that the
  service said it has. If none up to a chapter is refused, every lower number is one or the other.

Proved of comparing a text with the service's hashes (src/catalog.stet):
- A chapter is skipped just if the service listed its text's SHA-256 under its number.
- It's a correction just if its number is live and named, and no number has its text's hash. It's to
  replace the hash that was listed under that number.
- Any other chapter whose number has a hash fails. If its text is live, the reason gives the lowest
  number that has it.

Proved of the checks (src/checks.stet):
- A chapter only passes after each checker has been run once, in order, with the chapter's file as
  its last argument, and has exited with 0. None runs after one has failed.
- The text that passes is what the file held both before the first checker and after the last, with
  the same size, identity, modification time and change time (ctime). The checkers open the file for
  themselves, so they can still read another text if a folder or a link on the way to it is swapped
  and then swapped back.
- A chapter's checks fail just if a checker does, or if the file wasn't found when the run began,
  can't be read, has changed, or is found to be the command's own input or output.
- A check in which a bare operator is found is refused, and any other is split by Stet's shlex.
  Finding those operators is only tested, against shlex on every kind of short line.

Proved of the schedule (src/schedule.stet), for any order of events:
- It hands out only the next chapter to upload or skip, with the text that was recorded for it. The
  chapters that have a receipt or were skipped are the lowest in the list, with none passed over.
- No chapter goes back a stage, so none is handed out twice, and no result is rewritten.
- No chapter is in its checks or waiting further ahead than the buffer allows. Only a full buffer
  holds a chapter back, and never the one that's due.
- The cutoff only moves back, to a chapter that failed, and each move is recorded. Every later
  chapter is given up, and no earlier one is.

Proved of the tasks (src/pipeline.stet):
- They check and upload only the chapters that the schedule hands out, each once. At most `--jobs`
  tasks check, and one uploads. Each takes one chapter at a time.
- No two chapters are uploaded or skipped from a file with the same identity, size and modification
  time. The later one fails instead. Any other chapter that's handed out is uploaded, unless it's
  unchanged.
- The text that's recorded for a chapter is the one that was read from its file and compared with
  the hashes from this run's asking. It passed the checks, unless it's unchanged and `--recheck`
  wasn't given. A misplaced or changed chapter isn't checked, and one that would leave a gap isn't
  even read.
- The text that's uploaded is the one that the schedule handed out, under that chapter's number. It
  names a hash to replace just if it's a correction, and that's the hash from the comparison.
- Every result is recorded, against its own chapter, except for a failure to read, compare or check
  it after an interrupt. A chapter is only recorded as published if its upload succeeded or it's
  unchanged, and as revised just if it's a correction whose upload succeeded.
- The uploads only stop short of the cutoff at an interrupt.
- The report gets the schedule as the tasks left it, and the service's answer from before the first
  check or upload.

Proved of the calls to the service (src/service.stet):
- Each attempt at an upload is a PUT of the chapter's text, to its number in the book. If that
  address is invalid, nothing is sent. It has If-Match, with the hash to replace, just if it's a
  correction.
- An upload succeeds just on a 200 or 201 whose JSON has that text's SHA-256. A failed one is taken
  to have stored nothing just if each attempt was never sent, got a 4xx other than 408 or 499, or
  was followed by a 409, or by a 412 to a correction.
- An upload isn't tried again after a receipt or a refusal. Neither an upload nor the asking makes
  more attempts than `--attempts`. That a temporary failure gets all of those attempts, and that
  each is just one request, is only tested.
- The service's count is taken just from a 200 whose JSON has one, in answer to a GET of the book.
  Its hashes are taken just if that answer has a well-formed one for each chapter. Telling whether a
  hash is well formed is only tested.

Proved of the report (src/report.stet, src/outcome.stet):
- Each chapter has one line, in order, and no name or output can add another that isn't indented. It
  says "revised" just on a correction's receipt, "published" or "already published" just on another
  receipt or a skip, and UNCONFIRMED just if the failed upload may have been stored.
- If the service said that it had a chapter's number, that line reads "already published" or
  "revised", or else is marked as an earlier run's. No other line is marked.
- The count's two numbers are written in plain digits. So is the number of revised chapters, which
  follows just if there are any.
- For an UNCONFIRMED cutoff, it says "may have revised" just if that upload was a correction.
- It names a cutoff just if a chapter failed, and that's the earliest one that did. It says that the
  cutoff moved just if another failed too.
- If the service's answer and receipts are true, the count includes no chapter that the service
  doesn't have. It leaves out no listed chapter that the service had when the run began, unless it's
  "at least". It's "at least" just when the service didn't say, and some chapter has no receipt.

Checked on every call, by a panic: that a result is only recorded for a chapter that's under way or
canceled, and that the report has a name for each chapter.

Only tested:
- That no task gets stuck or waits needlessly, and that a canceled chapter's checker is stopped.
  Whole runs are timed against a plain model.
- That a chapter's name leads its checkers to the same file, even if it's a name like /dev/fd/3, and
  that an undone edit to the file or to its own link shows in those times.
- That the time limits are kept, even while nobody reads the progress.
- The waits between attempts, and when the asking is retried.
- Noticing an interrupt and winding down, reading the command line and the ranges in `--revise`,
  looking up each file when the run begins, and refusing one that's listed twice.
- The warning that `--revise` can't be used.
- The numbers in the progress, and the messages for mistakes in the command line.
- The reasons and output that the report gives for a failure, its list of former cutoffs, and the
  numbers of the exit codes.

The tests run the whole command against a fake service with injected faults, and compare edits to a
live book, and numbered lists in any order, with plain models. They run the built program with real
processes, on up to 2,000 new chapters, one of 50 MB, and 20,000 live ones. That a retry or a second
run publishes nothing twice, and that a correction only replaces the text that was listed, also
depend on the service keeping to the API above.
