# Notes

## Rules that must always hold
1. Readers get the chapters in reading order, with no gaps.
2. No chapter is published twice, even if a reply is lost or I run the command again. Nor does a new
   number ever get a text that the service lists under a number that I left out.
3. However I name a file, and whenever it first appears, one run never publishes or skips it as two
   chapters. Listing it twice, even by another name, is a mistake in the command line. If it's moved
   or linked to a later chapter's name during the run, that chapter fails when it's due, with
   `it's the same file as chapter N`.
4. Only text that passed every check is published.
5. A published chapter is only replaced if I named its number, and while the service still has the
   text that it listed.
6. A chapter is only skipped as unchanged if the service listed exactly its text under its number.
7. With `--numbered`, a file is only ever published, revised or skipped under the number in its
   name, and the order of the list makes no difference to what readers get.
8. No more chapters wait than the buffer holds, and a full buffer never holds up the chapter that's
   due next.
9. When a chapter fails, nothing after it is published and those checkers are stopped, while the
   chapters before it still finish.
10. A check that I wrote as two commands never passes a chapter on the strength of one of them,
    whatever its comments hold. It's refused before anything is done.
11. The report is true. Its cutoff is the earliest chapter that failed, and a line reads `revised`
    just if this run got a receipt for that correction. It never calls a chapter unpublished if the
    service may have it, from this run or an earlier one. It never says that a text is published
    under a number where this run has, or may have, replaced it.
12. The report never counts a chapter that the service doesn't have. Unless it says "at least", it
    counts every listed chapter that the service had when the run began.
13. A failed upload reads UNCONFIRMED just if an attempt may have stored it. That's an attempt that
    was sent and got no refusal, which is a 4xx other than 408 or 499. A 409 rules out the attempts
    before it too, and so does a 412, but only to a correction.

## Other rules

### The command line
- If several names have mistakes in their numbers, standard error gives just one.
- The numbers in `--revise` are plain digits, with no sign or space. Leading zeros are allowed.
- In a check, `$'…'` counts as quotes. A line break is LF, CR or CR LF, and a bare one is refused
  even at the end.

### Files
- A chapter fails in its turn if it's unreadable or not a regular file, or if it's the command's own
  input or output, by any name. An empty chapter is left to the checkers.
- A file that's missing when the run begins is only known by its name, apart from a leading `./`.
- A chapter that changes during its checks fails, even if the change is undone, or is only to its
  permissions, attributes or hard links. So a checker mustn't change it. One that's edited after it
  passed is published as it was checked, and one that's edited after it was found unchanged is still
  skipped.

### Checkers
- A chapter's checks end at the first one that fails or can't be started, and are never retried.
- A checker is stopped with SIGTERM, and SIGKILL 2 s later, along with all that it started. One that
  leaves a process running for over 2 s after it exits fails the chapter.
- A checker gets no input, and fails if it reads the terminal. PUBLISH_TOKEN is empty for it. It
  inherits the command's other descriptors, as it would from a shell.

### The buffer and the cutoff
- A chapter takes its place in the buffer when its checks start. So at most `--buffer` + 1 chapters
  are checked at once, whatever `--jobs` says.
- Once it's due, an unchanged chapter counts as uploaded with a receipt, also in the progress. Until
  then it has a place in the buffer, and can be canceled, or left `unfinished` by an interrupt.
- A misplaced or changed chapter fails as soon as it and the earlier ones have been read, as if a
  check had, and no later chapter is checked. One that would leave a gap fails in the same way, but
  before it's read, and its reason gives the lowest number in that gap that the service isn't known
  to have.
- A chapter depends on a correction if it would otherwise be misplaced under that earlier number.
  It's checked without waiting for the receipt, but only fails once it's due, even for a check. So
  later checkers run on until then, and it reads `canceled` if an earlier chapter fails first, or
  `unfinished` if an interrupt comes first.
- A failed upload is a failed chapter, so it can move the cutoff. So can an upload whose retries an
  interrupt ended.

### The service
- No report is printed until the service has said what it has, or the asking has ended. An interrupt
  ends the asking at once.
- A count of 0 needs no `sha256`. Otherwise standard error says that `--revise` can't be used
  whenever the asking ends without hashes, even if it's by an interrupt.
- Retries wait up to 0.5 s at first, which doubles up to 30 s. A longer Retry-After is obeyed, but
  one of over 5 minutes fails the chapter, or ends the asking. Redirects aren't followed, and a TLS
  failure that won't pass by itself isn't retried.

### The report and the progress
- The report shows the first 8 KiB of a failed checker's output, and the first 1 KiB of the
  service's error, with control characters replaced. A passing checker's output is dropped.
- If the service didn't say what it has, a chapter that was already live reads `published`, and not
  `already published`, when an earlier attempt in this run may have stored it.
- In the progress, `chapter 5 of 6` gives the highest number in the list, and not how many there are.
- Progress that nobody is reading holds up nothing but the report, which comes after it. After an
  interrupt, what isn't read within 1 s is dropped.
