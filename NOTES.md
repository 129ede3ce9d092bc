# Notes

## Open questions
- **Should the feed outlast a kill and a failed sync together?** Rule 7 can break if a line's sync fails,
  the line can't be taken back, and the power is cut later (see README.md's limits). Ruling that out takes
  a fresh copy of the feed, which would make a long one slower to add to, or a second file.

## Rules that must always hold
1. Every published group has at least the required number of different people, and of different
   households, even in the final drain. Several moves by one person count as one person, and reports
   with exactly the same origin and destination as one household.
2. A group's age range and areas contain the true age, origin and destination of each of its moves.
3. Each report is published in one group or counted as withheld: never both, twice or neither.
4. A group counts as published only once it's acknowledged. Until then it's sent again unchanged,
   under the same id. No other group has that id, even in another run.
5. Nobody's number or address appears in a group or a log.
6. No report waits for company past its deadline, and no more reports wait than the limit allows.
7. Every acknowledged group is in the feed exactly once, however many publishers share it.

## Other rules
- A report's deadline counts from when a resolver takes it up, and includes the lookup. Input is read
  only as fast as it's resolved, and not at all while 100 groups are unacknowledged.
- A group takes every lookalike that has reached its level. While it's short of people or of
  households, it adds younger reports, oldest first, which then lose detail sooner than they would have.
- The drain tries every level from the sharpest, as if all deadlines had come at once.
- All of one person's moves may be in one group, where `moves` is then above `people`.
- Blank lines and unknown fields are skipped. Any other bad line is withheld as `invalid`, and logged
  by its number.
- A report is withheld as `unknown_address` if either address is unknown, since it may be abroad.
- A resolver may give fewer than three areas. Any below the third are never published. A move with
  fewer only looks like one with more once the level has dropped the extra names.
- A failed lookup is retried until the report's deadline, and then it's withheld as `lookup_failed`.
  Retries pause for 100 ms at first, and for at most 5 s.
- Groups are published one at a time, oldest first. If one goes unacknowledged for `--patience`, the
  worker stops, and the groups that weren't sent are withheld as `stopped`.
- After a signal no more input is read. Lookups get half of `--grace`, and publishing gets all of it.
  Another Ctrl-C or SIGTERM ends both, unless it's within half a second of the first signal. SIGHUP
  never does. What's unfinished is withheld as `stopped`, as is a half-read line that isn't blank so far.
- If the input can't be read, what was read is drained, a half-read line is withheld as `stopped`, and
  the exit code is 1.
- Withholding for `no_company` or `unknown_address` is ordinary, and leaves the exit code at 0.
- The running counts are logged once a minute.
- `moves publish` drops a torn last line from its file, but keeps a whole group that only lacks its line
  ending. It refuses a file that isn't a feed. One that has only zeros, or only the start of a JSON object
  with an `id`, passes for a feed whose first line is torn. Any other unfinished JSON object only counts
  as torn if a group comes before it, or if the publisher was already running.
- `moves publish` keeps a group's line as it's given, from its opening brace on.
- If the feed is moved away or replaced, a running `moves publish` goes on with the file that now has its
  name, and only knows the ids in that one.
