# Chapter Delivery Pipeline

`deliver` is a command for an editor who releases a book online. You give it the chapters' files and
the programs that should check them, such as a spelling checker. It checks several chapters at once,
and uploads the ones that pass to a publishing service, in reading order. It stops at the first
chapter that fails, so readers never get a gap.

You can run it again whenever the book changes. It skips the chapters that are already published and
unchanged, adds the new ones, and only replaces a published chapter if you name it as a correction.

## Try it

You need Stet to build the program, and Python 3 for the fake publishing service that comes with the
tests. Run all of these commands in one shell, starting in this folder. The first ones build the
program, which may take a few minutes, and start the service.

```sh
stet release -o out/deliver
export PATH="$PWD/out:$PATH"
python3 test/fake_service.py 8080 & service=$!
export PUBLISH_URL=http://127.0.0.1:8080 PUBLISH_TOKEN=placeholder
sleep 1
```

Write a book of three chapters, and deliver it with a check that each one has a heading.

```sh
cd "$(mktemp -d)"
echo '# One' > 1.md; echo 'Two' > 2.md; echo '# Three' > 3.md
deliver --book tale --check 'grep -q ^#' 1.md 2.md 3.md
```

Chapter 2 has no heading, so the delivery stops there, and the report calls it the cutoff.

```text
1. 1.md: published
2. 2.md: FAILED: the check `grep -q ^#` exited with code 1
3. 3.md: canceled

Published 1 of 3 chapters.
The cutoff is chapter 2 (2.md).
```

Mend that chapter, run the same command again, and then stop the service.

```sh
echo '# Two' > 2.md
deliver --book tale --check 'grep -q ^#' 1.md 2.md 3.md
kill $service
```

The whole book is now published.

```text
1. 1.md: already published
2. 2.md: published
3. 3.md: published

Published 3 of 3 chapters.
```

To install the program somewhere else, keep the files in out/ together.

## Delivering a book

    deliver --book NAME --check COMMAND [OPTION]... CHAPTER...

Set PUBLISH_URL to the service's address, and PUBLISH_TOKEN to your token for it. A chapter's number
is its place in the list, so list the book in order from its first chapter, or give `--numbered`.
Save every chapter before you start. One whose file can't be found when the run begins fails in its
turn, even if it's there by then.

A checker gets the chapter's path as its last argument, and passes the chapter by exiting with 0.
Give each program a `--check` of its own. For pipes and quotes, see
[the fine print on checks](#the-fine-print-on-checks).

| Option | Meaning | Default |
|-|-|-|
| `--book NAME` | The book's name at the service. If you repeat it, the last one wins | required |
| `--check COMMAND` | A checker. Repeat it for more, which run in turn on each chapter | required |
| `--numbered` | Take each chapter's number from its file's name | off |
| `--revise N`, `--revise N-M` | A published chapter to correct, or a range with both its ends. Repeat it for more | none |
| `--recheck` | Check the unchanged chapters too | off |
| `-j`, `--jobs N` | How many chapters to check at once, as far as the buffer has room | 4 |
| `--buffer N` | How many chapters may be in their checks or waiting, besides the one that's due to be uploaded next | 8 |
| `--check-timeout TIME` | The limit for one checker on one chapter | 1m |
| `--upload-timeout TIME` | The limit for one attempt at an upload | 30s |
| `--attempts N` | How many times to try each upload | 5 |

Ctrl-C, SIGTERM or SIGHUP stops the checkers, waits for the reply to an upload that's been sent,
prints the report, and ends the program by that signal. A second Ctrl-C ends it at once.

## Reading the report

Progress goes to standard error while the command runs. The report goes to standard output at the
end, and has a line for each chapter.

| The line reads | Meaning |
|-|-|
| `published` | The chapter was uploaded, and the service confirmed that with a receipt |
| `already published` | The service already had this text under this number |
| `revised` | The chapter is a correction, and the service confirmed it with a receipt |
| `FAILED` | The chapter didn't go out, for the reason that follows |
| `UNCONFIRMED` | The upload got no receipt, but the service may have stored it |
| `canceled` | An earlier chapter failed |
| `unfinished` | You interrupted the run first |

The count covers the listed chapters whose number the service has, from this run or an earlier one.
If the service already had a chapter's number, and this run neither got a receipt for it nor
skipped it, its line ends with `(an earlier run published this number)`. If the service doesn't say
what it has, the delivery goes on. Unless every chapter then gets a receipt, the report counts those
that did:

```text
Published at least 1 of 3 chapters.
The service didn't say what it already has.
```

| Exit code | Meaning |
|-|-|
| 0 | Every chapter is published |
| 1 | A chapter failed. The ones before it are published |
| 2 | The command line or a variable is wrong, and nothing was done |
| 3 | As for 1, but the service may have the chapter that failed. It's safe to run again |
| 4 | The report couldn't be written |

## Numbers from names

The shell lists `ch*.md` with ch10.md before ch2.md. With `--numbered`, the order of the list makes
no difference, and a chapter's number is the first run of the digits 0 to 9 after the last `/` in
its name. So `ch7.md`, `007.md` and `part2/07-the-39-steps.md` are each chapter 7. Chapters are
checked, uploaded and reported from the lowest number up, and `--revise` and the progress use those
numbers too.

A name with no number or with 0 is a mistake in the command line, and so are two names with the same
number.

The list may leave out the chapters that the service says it has, so `ch5.md` alone adds to a book
of four. Readers never get a gap: the chapter after any other missing number fails without being
checked or sent. That's every missing number if the service doesn't say what it has. For
`ch4.md ch1.md ch2.md` and a new book, you get:

```text
1. ch1.md: published
2. ch2.md: published
4. ch4.md: FAILED: chapter 3 isn't in the list, and isn't published

Published 2 of 3 chapters.
The cutoff is chapter 4 (ch4.md).
```

## Keeping a live book up to date

When a run begins, the service lists the hash of each chapter that it has. Those chapters, and their
numbers, are called live. A readable chapter whose number is live is the first of these that fits.

| The chapter | When | What happens |
|-|-|-|
| Unchanged | Its text has that number's hash | It reads `already published` in its turn. It isn't uploaded, and is only checked with `--recheck` |
| Misplaced | Its text has the hash of another number, which this run won't have revised by the time it's due | It fails with `its text is published as chapter M`, the lowest such number |
| A correction | `--revise` names it | It's checked, replaces the published text in its turn, and reads `revised` |
| Changed | Otherwise | It fails with `it differs from the published text, and --revise doesn't name it` |

A new number is misplaced too if its text is live under a number that your list leaves out, as after
you rename ch2.md to ch3.md. The reason gives the lowest such number. Otherwise it's checked and
uploaded, even if another listed file has the same text.

After you fix a typo in 2.md and add 4.md, `--revise 2` gives:

```text
1. 1.md: already published
2. 2.md: revised
3. 3.md: already published
4. 4.md: published

Published 4 of 4 chapters.
Revised 1 chapter.
```

Naming an unchanged or new chapter has no effect, so the same command is safe to run again. A number
outside the list is a mistake in the command line, even in the middle of a range. Any failure
cancels the later chapters, including corrections and unchanged ones.

To insert a chapter, renumber the later files and name them all. For a new second chapter in a book
of six, that's `--revise 2-7`. Each text that moves depends on the correction of its old number. If
that gets no receipt, the chapter reads `canceled`, or `unfinished` after an interrupt.

If the service doesn't list one hash for each chapter, every chapter is checked and uploaded, and
nothing is replaced. Standard error then says that `--revise` can't be used, if you gave it.

## The fine print on checks

A checker's command is split into words as in a shell, but nothing is expanded. No shell runs it, so
a check that has `&`, `|`, `;`, `<`, `>` or a line break outside quotes is a mistake in the command
line, unless a backslash escapes that character. So quote a pattern, as in
`--check "grep -qE 'One|Two'"`.

To use a shell, put one more word after its script, since it takes that word as `$0`:

    sh -c '! grep -q teh "$1"' sh

Without the last `sh`, the script would never see the chapter. So that's a mistake in the command
line, if the program is `sh`, `bash`, `dash`, `ksh` or `zsh` in any folder, and the check ends with
a flag such as `-c` or `-ec` and a script that has `$1`, `${1`, `$@` or `$*` but neither `$0` nor
`${0`. Other forms, such as `env sh -c`, aren't noticed.

A check has no comments, so `grep -q #` looks for a `#`. But a line break anywhere after an
unescaped `#` that begins a word outside quotes is a mistake too, even if that line break is quoted
or escaped.

A checker gets a relative name that has `=` with `./` in front, unless it begins with that already,
since awk would take it for an assignment. The report shows the name as you gave it.

## Limits

- `--numbered` takes the first number in a name, so `book2-ch7.md` is chapter 2. It refuses one
  above 2^63 - 1.
- An UNCONFIRMED upload of a new number isn't counted, so the service may have one more chapter than
  the count says.
- Checkers get the file itself, so a folder or a link on the way to it mustn't be swapped during a
  run, or unchecked text may be published.
- A file is known by its inode, size and modification time. So one that's both edited and moved or
  linked to a later chapter's name during a run is another file, and both texts may be published.
  Touching a file that's moved during a run counts as editing it.
- An insertion that's cut off leaves one text out of the book, for each chapter that it has
  inserted, until a rerun finishes it.
- A correction can't give a chapter the very text that a later one has, since it then counts as
  misplaced. So two live chapters can't be swapped in one run, and an insertion stops at a text
  that the book repeats further on.
- A renamed chapter is only noticed if the service lists its hashes.
- Only the first 16 MiB of what the service lists is read, which is about 240,000 hashes. A longer
  answer counts as none.
- Time limits run on while the command is suspended, so after Ctrl-Z a checker that passed can be
  reported as timed out.
- The service is asked what it has once, before the uploads, so the report may miss what another run
  publishes meanwhile.
- A very high `--jobs` under a low limit on open files can fail a chapter, with the reason given.

## The publishing service

PUBLISH_URL has to be https, or on this machine. An https reply needs a length (in Content-Length,
or by being sent in chunks), or else a proper end of TLS. Otherwise it can't be told from one that
was cut short, so it's never taken as a receipt or a count.

One call uploads a chapter, and its body is the chapter's bytes:

    PUT {PUBLISH_URL}/books/{book}/chapters/{number}
    Authorization: Bearer {PUBLISH_TOKEN}

Numbers start at 1. Such a call never replaces a text, which is what makes a repeat harmless. Every
attempt at a correction, and no other upload, also has `If-Match: "HASH"`, with the hash that the
service listed for that number. The service only replaces the text that has that hash.

| Answer | Meaning | What `deliver` does |
|-|-|-|
| 201 with `{"sha256": "…"}`, the text's hash in lower-case hex | It's now published | Goes on |
| 200 with the same receipt | That text was already published there, or has now replaced the one in If-Match | Goes on |
| 409 | Another text has that number, or an earlier chapter is missing | Stops, and reports FAILED whatever earlier attempts got |
| 412 to a correction | That number has neither the listed text nor the new one | The same as for 409 |
| 408, 429, 5xx, no answer, or a 2xx without the right receipt | A temporary failure | Retries |
| Anything else | A refusal | Stops |

The other call asks what the service has, before the first check. It has the same `--attempts`,
`--upload-timeout` and waits as one upload.

    GET {PUBLISH_URL}/books/{book}
    Authorization: Bearer {PUBLISH_TOKEN}

| Answer | Meaning | What `deliver` does |
|-|-|-|
| 200 with `{"chapters": 2, "sha256": ["…", "…"]}` | It has chapters 1 to 2 now, with those hashes in order. For a book that it's never heard of, that's 0 | Counts them, and compares the texts |
| The same, but without one hash of 64 lower-case hex digits for each chapter | It has that many | Counts them |
| 408, 429, a 5xx other than 501, no answer, or a 2xx that isn't such a count | A temporary failure | Retries, and then goes on without |
| Anything else, including 404 | It won't tell | Goes on without |

## What's proved, and what's tested

A rule that's proved holds for every input, and a rule that's only tested holds for the inputs that
the tests try. `stet prove` checks the proofs, and `stet test --scripts` runs the tests.

Each rule below is proved of one part of the program, and other proofs cover how the parts call each
other. These gaps apply to all of them:
- No single proof covers a whole run. Whole runs are only tested.
- The proofs trust Stet's libraries, and don't cover a run that crashes or hangs.
- They trust the service to keep to the API above. Without that, a retry or a second run could
  publish a chapter twice, or a correction could replace the wrong text.

### What's proved

**The command** (src/main.stet)
- The command makes at most one delivery, with the chapters, checkers, book, `--revise` numbers and
  limits in its options. It calls the service and runs programs only as described below.
- It prints that delivery's report, and the delivery only ends in success if every chapter got a
  receipt or was skipped as unchanged.

**Chapter numbers** (src/numbering.stet)
- Without `--numbered`, a chapter's number is its place in the list.
- With `--numbered`, the number is the first run of digits after the last `/` in its name, and
  chapters go from the lowest number up. The names are refused exactly when one has no usable
  number, or two have the same. The order of the list changes none of this.
- A chapter with a number above 1 fails for a gap, without being read, exactly when the number
  before it is neither in your list nor live. So no chapter goes out unless every lower number is in
  your list or live.

**Unchanged chapters and corrections** (src/catalog.stet), if the service listed its hashes
- A chapter counts as unchanged exactly when the service listed its text's SHA-256 under its number.
- Any other chapter with a live number is a correction exactly when `--revise` names it and it isn't
  misplaced. It's misplaced if its text is live under another number, unless this run has already
  found a correction for that number.
- A chapter with a live number that's neither unchanged nor a correction fails without being
  checked. If it's misplaced, the reason gives the lowest number that makes it so.
- A chapter with a new number is misplaced exactly when its text is live under a number that your
  list leaves out. It then fails without being checked, and the reason gives the lowest such number.
- Chapters are only compared with what the service listed when the run began, and not with each
  other. So two corrections in one run can have the same text.

**Checks** (src/checks.stet, src/chapter_file.stet, src/check_command.stet)
- A chapter only passes if each checker ran once, in order, with the chapter's file as its last
  argument, and exited with 0. No checker runs on it after one has failed.
- The text that passes is what the file held both before the first checker and after the last. The
  file's identity, size, modification time and change time were the same at both times too.
- A chapter fails its checks exactly when a checker fails, or its file wasn't found when the run
  began, can't be read, has changed, or is found to be the command's own input or output.
- A `--check` is refused if the program finds one of the mistakes in the fine print on checks. Any
  check that it accepts is split into words by Stet's library.

**Order, the buffer and the cutoff** (src/schedule.stet, src/pipeline.stet), whichever chapter's
checks finish first
- Chapters are uploaded or skipped one at a time, in reading order, with none passed over. A run
  takes none of them twice.
- At most `--jobs` chapters are checked at once, and none starts further ahead than `--buffer`
  allows. The buffer only holds a chapter back when it's full, and never the one that's due.
- When a chapter fails, every later one is given up, and no earlier one is. The cutoff only ever
  moves back, to another chapter that failed.
- Only an interrupt stops the uploads short of the cutoff.

**What's sent** (src/pipeline.stet, src/service.stet)
- An upload goes to the chapter's own number in your book. It holds the text that was read from that
  chapter's file, compared with the service's hashes, and passed by the checks.
- An unchanged chapter isn't uploaded, and is checked only with `--recheck`.
- Only a correction is sent with If-Match, and always with the hash that was listed for its number.
- One run never uploads or skips two chapters from a file with the same identity, size and
  modification time. The later chapter fails.

**The service's answers** (src/service.stet)
- An upload succeeds exactly when it gets a receipt, which is a 200 or 201 with that text's SHA-256.
- A failed upload is UNCONFIRMED unless every attempt is known to have stored nothing. An attempt
  stored nothing if it was never sent, if it got a 4xx other than 408 or 499, or if a later attempt
  got a 409, or a 412 to a correction.
- An upload isn't tried again after a receipt, or after a refusal whose headers could be read. No
  call is tried more often than `--attempts` allows.
- The service is asked what it has before any check or upload. Its count is only taken from a 200,
  and its hashes are only used if there's one for each chapter, and each is found to be well formed.

**The report** (src/report.stet, src/outcome.stet)
- Each chapter has one line, in order, with its own result. No file name or checker's output can add
  a line that isn't indented. A check or a read that fails after an interrupt isn't held against its
  chapter.
- A line reads `revised` exactly when a correction got a receipt. It reads `published` or
  `already published` exactly when another upload got a receipt or the chapter was skipped.
- A chapter with a live number reads `already published` or `revised`, or else its line ends with
  `(an earlier run published this number)`. That mark is added to no other line.
- The count includes each listed chapter that got a receipt or has a live number, and no other. So
  it includes a chapter that failed, if the service has another text under its number.
- The count says "at least" exactly when the service didn't say what it has, and some chapter has no
  receipt. The number of revised chapters follows if there are any. Both numbers are written without
  separators.
- The cutoff is the earliest chapter that failed, and there's no cutoff if none did. The report says
  that it moved back exactly when another chapter failed too.
- If the cutoff is UNCONFIRMED, the report says that the service "may have revised" it if it's a
  correction, and otherwise that the service "may have published" it.

### What's checked as the program runs

The program would crash rather than record a result for a chapter that's neither under way nor
canceled, or print a report that lacks a chapter's name. It checks both on every call.

### What's only tested

- A run doesn't get stuck or wait needlessly, and a canceled chapter's checker is stopped.
- The time limits are kept, even while nobody reads the progress.
- When an insertion moves a text to a later number, the text only goes out there once its old number
  has been revised. If that correction gets no receipt, the moved chapter is canceled.
- The checkers read the same text that's published, and an edit to a chapter or its link during the
  checks is noticed even if it's undone. The limits above give an exception, for a folder or a link
  that's swapped on the way to the file.
- A temporary failure gets all of its attempts, each attempt is one request, and the waits between
  them are as long as they should be.
- An interrupt is noticed, and the run winds down.
- The command line is read correctly, including the ranges in `--revise`. Each file is looked up
  when the run begins, and one that's listed twice is refused.
- The mistakes in the fine print on checks are all found, and so is a hash that isn't well formed.
- The progress, the messages for mistakes in the command line, and the warning that `--revise` can't
  be used say the right things.
- The report gives the right reason and output for every other failure, and lists the chapters that
  were the cutoff before it moved. The exit codes have the numbers in the table above.

The tests in src/whole_runs/ run the whole command against a fake service with injected faults. They
compare it with plain models of how long a run takes, of edits and insertions in a live book, and of
numbered lists in any order. The scripts in test/ run the built program with real processes, on up
to 2,000 new or moved chapters, a chapter of 50 MB, and 20,000 live ones.
