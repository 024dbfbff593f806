# Chapter Delivery Pipeline

`deliver` checks a book's chapters in parallel with the programs that you name, and uploads them to
a publishing service in reading order. It stops at the first chapter that fails.

## Try it

Build it with `stet release -o out/deliver`, and keep the files in out/ together. Then, with the
fake service from the tests:

```sh
python3 test/fake_service.py 8080 & service=$!
export PUBLISH_URL=http://127.0.0.1:8080 PUBLISH_TOKEN=placeholder
book=$(mktemp -d) deliver=$PWD/out/deliver; cd "$book"
echo '# One' > 1.md; echo 'Two' > 2.md; echo '# Three' > 3.md
"$deliver" --book tale --check 'test -s' --check 'grep -q ^#' 1.md 2.md 3.md
kill $service
```

```text
1. 1.md: published
2. 2.md: FAILED: the check `grep -q ^#` exited with code 1
3. 3.md: canceled

Published 1 of 3 chapters.
The cutoff is chapter 2 (2.md).
```

Mend the chapter and run the same command again. Always list the book from its first chapter, since
a chapter's number is its place in the list. The report goes to standard output, and progress to
standard error.

The count covers the listed chapters whose number the service has, from this run or an earlier one.
If the service already had a chapter's number, and this run got no receipt for it, its line ends
with `(an earlier run published this number)`. If the service doesn't say what it has, the delivery
goes on. Unless every chapter then gets a receipt, the report counts those that did:

```text
Published at least 1 of 3 chapters.
The service didn't say what it already has.
```

| Option | Meaning | Default |
|-|-|-|
| `--book NAME` | The book's name at the service | required |
| `--check COMMAND` | A checker. Repeat it for more, which run in turn on each chapter | required |
| `-j`, `--jobs N` | How many chapters to check at once, as far as the buffer has room | 4 |
| `--buffer N` | How many chapters may be in their checks or waiting, besides the one that's due | 8 |
| `--check-timeout TIME` | The limit for one checker on one chapter | 1m |
| `--upload-timeout TIME` | The limit for one attempt at an upload | 30s |
| `--attempts N` | How many times to try each upload | 5 |

A checker's command is split into words as in a shell, but nothing is expanded. It gets the
chapter's path as its last argument, and passes the chapter by exiting with 0.

**Ctrl-C,** SIGTERM or SIGHUP stops the checkers, waits for the reply to an upload that's been sent,
prints the report, and ends the program by that signal. A second Ctrl-C ends it at once.

| Exit code | Meaning |
|-|-|
| 0 | Every chapter is published |
| 1 | A chapter failed. The ones before it are published |
| 2 | The command line or a variable is wrong, and nothing was done |
| 3 | As for 1, but the service may have the chapter that failed. It's safe to run again |
| 4 | The report couldn't be written |

## The publishing service

PUBLISH_URL has to be https, or on this machine. One call uploads a chapter, and its body is the
chapter's bytes:

    PUT {PUBLISH_URL}/books/{book}/chapters/{number}
    Authorization: Bearer {PUBLISH_TOKEN}

Numbers start at 1. The service stores each number once, which is what makes a repeat harmless.

| Answer | Meaning | What `deliver` does |
|-|-|-|
| 201 with `{"sha256": "…"}`, the text's hash in lower-case hex | It's now published | Goes on |
| 200 with the same receipt | That text was already published there | Goes on |
| 409 | Another text has that number, or an earlier chapter is missing | Stops |
| 408, 429, 5xx, no answer, or a 2xx without the right receipt | A temporary failure | Retries |
| Anything else | A refusal | Stops |

The other call asks what the service has, before the first upload. It has the same `--attempts`,
`--upload-timeout` and waits as one upload.

    GET {PUBLISH_URL}/books/{book}
    Authorization: Bearer {PUBLISH_TOKEN}

| Answer | Meaning | What `deliver` does |
|-|-|-|
| 200 with `{"chapters": 2}` | It has chapters 1 to 2 now. For a book that it's never heard of, that's 0 | Counts them |
| 408, 429, a 5xx other than 501, no answer, or a 2xx that isn't such a count | A temporary failure | Retries, and then goes on without |
| Anything else, including 404 | It won't tell | Goes on without |

## What's proved, and what's tested

Proved of the schedule (src/schedule.stet), for any order of events:
- It hands out only the next chapter for upload, with the text that was recorded as passing. The
  chapters that it has receipts for are the start of the book, with no gaps.
- No chapter is in its checks or waiting further ahead than the buffer allows. Only a full buffer
  holds a chapter back, and never the one that's due.
- The cutoff only moves back, to a chapter that failed, and each move is recorded. Every later
  chapter is given up, and no earlier one is.

Proved of checks and uploads:
- A chapter only passes after as many checker runs as there are checkers, each exiting with 0.
- An upload only succeeds on a receipt. A failed one is only taken to have stored nothing if each
  attempt was never sent, or got a 4xx.

Proved of the count (src/outcome.stet), if the service's answer and receipts are true:
- It leaves out no listed chapter that the service had when the run began, unless it's "at least".
- It includes no chapter that the service doesn't have.
- It's "at least" just when the service didn't say, and some chapter has no receipt.

Proved of asking the service: it's over before any upload starts, it makes no more calls than
`--attempts`, and it only takes a count from a 200.

Only tested: that the tasks follow the schedule and never get stuck, `--jobs`, stopping checkers,
timeouts, noticing an edit during a check, matching a receipt to its text, retries, interrupts,
reading the service's count and passing it to the report, how long asking takes, and the report's
text. The tests run the whole command against a fake service with injected faults, and the built
program with real processes, on up to 2,000 chapters and one of 50 MB. That a retry or a second run
publishes nothing twice also depends on the service keeping to the API above.
