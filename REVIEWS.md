# Reviews

## 2027-01-06, of d920b06

**No bug was found.** The cases under "For the owner" do what the tickets, README.md or NOTES.md
say, but could hurt an editor or a reader.

### What was tried
All of it used the built program, with real checkers and a service on this machine.
- **Names and options:** names that aren't UTF-8, start with `-` or hold a line break, `..` through
  a link, odd book names, numbers around 2^63, and the largest value of each option.
- **Files:** one that's cut short, saved over, moved or relinked before or during its checks, a
  pipe, a folder, and the command's own output.
- **Checkers:** ones that hang, flood, ignore SIGTERM, leave a process or read the terminal, three
  failures that move the cutoff back, Ctrl-C once and twice at a terminal, and SIGKILL.
- **The service:** lost, cut, chunked and early replies, redirects, Retry-After, closed idle
  connections, odd counts, and two runs at once. Output was also closed, full or paused.
- **3,000 random runs** of `--numbered`, with gaps, corrections, faults and SIGTERM. Each report and
  exit code agreed with what the service then had.
- **Size:** 20,000 unchanged chapters took 1 s (6 s with `-j 20000`), 2,000 new ones 1 s, and one of
  500 MB 2 s. A listing of 240,000 hashes was read, and one of 250,000 counted as none.

### For the owner, worst first
1. **Inserting a chapter takes another away from readers, and the report says that it's live.** The
   service has A to F, and ch1.md to ch7.md hold A, N, B, C, D, E, F. With
   `--numbered --revise 2-7`, N replaces B, and then line 3 reads
   `FAILED: its text is published as chapter 2`, with exit code 1. By then the service has B
   nowhere, though rule 6 says that the report is true. Each rerun restores one chapter and drops
   the next, until the fifth run completes the book. Should a text count as misplaced once this run
   has replaced it, or should such a run replace nothing?
2. **A check in `sh -c` can pass everything.** `--check "sh -c '! grep -q teh \"\$1\"'"` published a
   chapter that held `teh`, with exit code 0. The shell takes the path as `$0`, so the check needs
   one more word, such as `sh`, at its end. Since `&&` and `|` are refused outside quotes, editors
   are likely to try this. Should README.md show the working form?
3. **A live text is published again under a new number.** With two chapters live, rename ch2.md to
   ch3.md and run `--numbered ch*.md`. Readers get that text as chapters 2 and 3, with exit code 0
   and no warning. A new number goes out "whatever its text", but rule 2 says that no chapter is
   published twice. Should it fail as misplaced?
4. **A stray file fills a number for good.** With `--numbered`, `ch1.md ch2.md ch3.5.md` published
   ch3.5.md as chapter 3. For a book of one chapter, `book2-ch7.md` went out as chapter 2, as
   README.md warns. Should a name with a second number be refused, or warned of?
5. **A file that's moved and touched is published twice in one run.** With `-j 1`, during ch2.md's
   check, `mv ch1.md ch3.md; touch ch3.md` gave readers the same text as chapters 1 and 3. The limit
   that you accepted is for a file that's edited, but a new modification time is enough.

You've already accepted these, and each was seen as README.md gives it:
- A folder that's swapped and swapped back during a check let unchecked text be published.
- Another run's work is missed. One report said `Published 0 of 2 chapters.` when both were live,
  and another said `already published` of a text that had just been replaced.
- An UNCONFIRMED chapter that the service had stored wasn't counted.
- A good chapter failed after the command was suspended, and so did one with `-j 100 --buffer 100`
  under a limit of 64 open files.

## 2027-01-06, of 34bd1e9

**One bug was found,** and it takes an unusual check. This review looked where the one above didn't.
The code is the same, so that one's questions for the owner still stand.

### The bug: a check of two commented lines runs only the first
1.md holds `# One`, 2.md holds `Two`, and the service has nothing. Each comment has an apostrophe:

```sh
deliver --book tale --check "grep -q . # it isn't empty
grep -q ^# # it's got a heading" 1.md 2.md
```

- **The right answer** is exit code 2, with nothing done. By rule 9 in NOTES.md, a check that's
  written as two commands is refused, and never passes a chapter on the strength of one. Both sh and
  bash run this text as two commands, and the second fails `Two`.
- **The program** published both chapters, with exit code 0 and no warning, though 2.md has no
  heading. Without the two apostrophes, it refuses the same check.

### What was tried
All of it used the built program, with real checkers and a service on this machine.
- **Checks:** 12,000 random lines of quotes, escapes and operators. The accepted ones had the same
  words as in bash, apart from those with a `#` comment. Also scripts with no `#!` or with CR LF,
  and checkers that leave or signal their group, stop themselves, or exit with 0 when they time out.
- **https:** TLS 1.2 and 1.3, bad certificates, a demand for a client's, handshakes that break or
  stall while the terminal is paused, lost and early replies, a chapter of 200 MB, 1,500 connections
  in a row, and an interrupt during an upload that took 130 s.
- **The service:** URLs with a path or a query, odd tokens, 1xx replies, long and Latin-1 headers,
  replies with no length, and extra JSON fields.
- **Its surroundings:** nohup, ignored and blocked signals, a signal to all of its processes at
  once, no PATH, a deleted working folder, and output to a socket, a non-blocking pipe or one log.
- **Files and size:** a file that can't be read, and a folder that's made again during the run.
  20,000 unchanged chapters in a folder each took 2.5 s, or 5 s through links. Books of 30 and of
  300 chapters of 5 MB each took about 60 MB of memory.

### For the owner, worst first
1. **A misplaced quote publishes the checker as chapter 1.** With
   `--check 'test -s' ./spell.sh 1.md 2.md`, readers of a new book got the script as chapter 1, and
   the chapters as 2 and 3, with exit code 0. `--numbered` refused that list. Should there be a way
   to see what a run would publish, before it does?
2. **A name with `=` can get past an awk check.** `--check "awk '/teh/{exit 1}'"` passed `ch1=x.md`,
   which held `teh`, and it was published. Awk takes such a name as an assignment. As `./ch1=x.md`
   it failed. Should a checker always get a relative name with `./` in front?
3. **A second `--book` wins without a word.** `--book tale --book other` published to `other`.
   Should that be a mistake in the command line?
4. **Some https services can't get past chapter 1.** If a reply has no length, and the service
   closes without ending TLS properly, a whole receipt doesn't count. Both runs that were tried read
   UNCONFIRMED, and said to `set Request.allow_close_delimited`, which an editor can't do. The same
   service works over http. Should README.md ask the service for a length?
