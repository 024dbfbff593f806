# Notes

## Open questions about the spec
- **When is the buffer full?** A chapter takes its place in the buffer when its checks start, and
  not when they end. So the buffer never overflows and a finished check never waits for room, but
  at most `--buffer` + 1 chapters are checked at once, whatever `--jobs` says.
- **Does "each published once" hold across runs?** It's taken to. The service stores a chapter under
  its number, so an upload can be repeated, and a published chapter is never replaced.

## Rules that must always hold
1. Readers get the chapters in reading order, with no gaps.
2. No chapter is published twice, even if a reply is lost or I run the command again.
3. Only text that passed every check is published.
4. No more chapters wait than the buffer holds, and a full buffer never holds up the chapter that's
   due next.
5. When a chapter fails, nothing after it is published and those checkers are stopped, while the
   chapters before it still finish.
6. The report is true. Its cutoff is the earliest chapter that failed, and it never calls a chapter
   unpublished if the service may have it.

## Other rules
- A chapter fails in its turn if it's missing, unreadable or not a regular file, or if a checker
  can't be started. An empty chapter is left to the checkers.
- A file that's listed twice, even by another name, is a mistake in the command line.
- A chapter that changes during its checks fails, so a checker mustn't rewrite it. One that's edited
  after it passed is published as it was checked.
- A chapter's checks end at the first one that fails, and are never retried. Each run checks every
  chapter, including those that are already published.
- A checker is stopped with SIGTERM, and SIGKILL 2 s later, along with all that it started. One that
  leaves a process running for over 2 s after it exits fails the chapter.
- A checker gets no input and no terminal, and PUBLISH_TOKEN is empty for it.
- The report shows the first 8 KiB of a failed checker's output, and the first 1 KiB of the
  service's error, with control characters replaced. A passing checker's output is dropped.
- A failed upload is a failed chapter, so it can move the cutoff. So can an upload whose retries an
  interrupt ended.
- Retries wait up to 0.5 s at first, which doubles up to 30 s. A longer Retry-After is obeyed, but
  one of over 5 minutes fails the chapter. Redirects aren't followed, and a TLS failure that won't
  pass by itself isn't retried.
- A failed upload is UNCONFIRMED if any attempt was sent and got no refusal, which is a 4xx other
  than 408 or 499.
