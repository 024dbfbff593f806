# Notes

## Open questions about the spec
- **When is the buffer full?** A chapter takes its place in the buffer when its checks start, and
  not when they end. So the buffer never overflows and a finished check never waits for room, but
  at most `--buffer` + 1 chapters are checked at once, whatever `--jobs` says.
- **Does "each published once" hold across runs?** It's taken to. The service stores a chapter under
  its number, so an upload can be repeated, and a published chapter is never replaced.

## Rules that must always hold
1. Readers get the chapters in reading order, with no gaps.
2. No chapter is published twice, even if a reply is lost or I run the command again.
3. Only text that passed every check is published.
4. No more chapters wait than the buffer holds, and a full buffer never holds up the chapter that's
   due next.
5. When a chapter fails, nothing after it is published and those checkers are stopped, while the
   chapters before it still finish.
6. The report is true. Its cutoff is the earliest chapter that failed, and it never calls a chapter
   unpublished if the service may have it.
