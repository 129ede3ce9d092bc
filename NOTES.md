# Notes

## Rules that must always hold
1. Every published group has at least the required number of different people, and of different
   households, even in the final drain, and whichever runs its reports came in. Several moves by one
   person count as one person, and reports with exactly the same origin and destination as one household.
2. A group's age range and areas contain the true age, origin and destination of each of its moves.
3. Each report is published in one group or counted as withheld: never both, twice or neither.
   With `--state`, it may be kept until then.
4. A group counts as published only once it's acknowledged. Until then it's sent again unchanged,
   under the same id, by a later run too if there's `--state`. No other group has that id, even in
   another run.
5. Nobody's number or address appears in a group or a log.
6. While a worker runs, no report waits for company past its deadline, and no more reports wait than
   the limit allows. With `--state`, that's from the end of the top of its input, when it applies its own
   limits to all that's kept.
7. Every acknowledged group is in the feed exactly once, however many publishers share it, unless the
   feed's disk fails as README.md's limits describe.
8. However often a worker with `--state` and `--batch` is stopped, killed or loses power, repeating its
   command receives each report and each withdrawal exactly once, and no report is ever in two groups.
9. With `--state`, whatever happens is saved within a second, and a group is saved before it's sent.
10. Only its owner can read what's kept. The number and addresses of a report that's published or
    withheld leave the folder within a minute, and before the tally is printed.
11. A run that's refused reads no input, prints no tally and leaves the folder alone.
12. A report that's counted as `withdrawn` is never published.
13. A withdrawal never takes back another person's report, or one from a later line.
14. Leaving an option out never changes a limit that the folder remembers.
15. With `--state`, a withdrawal at the top of the input takes back all of that person's reports that no
    earlier run sent or withheld.
16. While a batch is unfinished, no line is received under another name, or under none.

## Other rules
- A report's deadline counts from when a resolver takes it up, and includes the lookup. Input is read
  only as fast as it's resolved, and not at all while 100 groups are unacknowledged. The top of the input is
  read however many there are.
- The top's second is the time spent waiting for input to come, and not the time that it takes to open the
  folder or to act on lines. Lookups that an earlier run left start when the top ends.
- A signal or a failed read doesn't end the top of the input, since the unread rest may hold withdrawals. Such a
  run does nothing that has come due, starts no lookup, and only sends an unconfirmed group.
- A group takes every lookalike that has reached its level. While it's short of people or of
  households, it adds younger reports, oldest first, which then lose detail sooner than they would have.
- The drain tries every level from the sharpest, as if all deadlines had come at once.
- All of one person's moves may be in one group, where `moves` is then above `people`.
- A withdrawal takes back the person's reports that are being looked up, are waiting, or are in a group
  that hasn't been sent. It's too late for a group that has been sent, even one that's unconfirmed, since
  that may be in the feed already (rules 4 and 12).
- A group that loses a report to a withdrawal keeps its level and its turn, if the rest are still a crowd.
  Otherwise they wait again, with the deadlines that they had, and `--max-waiting` applies to them.
- A withdrawn report's lookup isn't begun. One that's under way gets a second more, and then its resolver
  is restarted.
- A folder from before withdrawals has no true times for a group that outlasted a whole later run. If that
  group breaks up, its reports count as younger than they are, and wait for at most one more deadline.
- With `--state`, a withdrawal is logged only once it's saved, so that no kill can undo one that was logged.
  A kill just after the save can cost it its line in the log.
- A line that names `withdraw` twice is `invalid`. An invalid withdrawal counts in `received`, and not in
  `withdrawals`. So does a half-read one that's withheld as `stopped`.
- Blank lines and unknown fields are skipped. Any other bad line is withheld as `invalid`, and logged
  by its number.
- A report is withheld as `unknown_address` if either address is unknown, since it may be abroad.
- A resolver may give fewer than three areas. Any below the third are never published. A move with
  fewer only looks like one with more once the level has dropped the extra names.
- A lookup's `--patience` covers both addresses, and counts from when a resolver takes the report up.
  Retries pause for 100 ms at first, and for at most 5 s.
- Groups are published one at a time, oldest first. If one goes unacknowledged for `--patience`, the
  worker stops, and the groups that weren't sent are withheld as `stopped`, or kept with `--state`.
- After a signal no more input is read. Lookups get half of `--grace`, and publishing gets all of it.
  Another Ctrl-C or SIGTERM ends both, unless it's within half a second of the first signal. SIGHUP
  never does. What's unfinished is withheld as `stopped`, as is a half-read line that isn't blank so far.
  With `--state` it's kept, and a half-read line isn't received.
- If the input can't be read, what was read is drained, a half-read line is withheld as `stopped`, and
  the exit code is 1. With `--state` nothing is drained, and the half-read line isn't received.
- `--drain` drains once the input has ended and its lookups are done. If a signal comes before that, or
  the worker gives up on the publisher, nothing is drained.
- With `--state`, the input only counts as ended if no signal follows within 100 ms, since Ctrl-C also
  ends the program that writes it.
- A worker with `--state` that's stopping still acts on deadlines until its last group is acknowledged.
- A report's lookup is of both its addresses, so both are asked about again if it was cut short. It then
  counts as younger than the reports that were already waiting.
- When the top ends with more waiting than `--max-waiting`, the run first does what has come due, and then
  hurries the oldest. Neither changes a group that an earlier run formed.
- A `--max-waiting` below `--min-people` is refused, whether each is given, remembered or the default. The
  limits of a run that's refused aren't remembered.
- If the clock went back, the time since the last save counts as none.
- With `--state`, a run exits with 1 if it ends with an unconfirmed group, even one that an earlier run
  sent first. The running counts cover every run, like the tally.
- A batch's name is remembered for good. If the input has fewer lines than were received, all are skipped.
- A batch is unfinished from its run's first save, which comes before any input is read, until the end of its
  input is saved. Its lookups and groups needn't be done. So a run that's stopped after its last line, but before
  it has seen the end, leaves it unfinished, and so does a stopped repeat of a finished batch.
- A batch's name is blank if it has only white space, by Unicode. Other names are compared as exact text.
- A worker waits a second for a folder that's in use, since a killed one takes a moment to let go.
- A worker's folder is made private, even if it was there already. Other files that are put in it later
  are left alone. A folder that can't be read is refused, and one that can't be made is a failure to save.
- Withholding for `no_company`, `unknown_address` or `withdrawn` is ordinary, and leaves the exit code at 0.
- The running counts are logged once a minute.
- `moves publish` drops a torn last line from its file, but keeps a whole group that only lacks its line
  ending. It refuses a file that isn't a feed. One that has only zeros, or only the start of a JSON object
  with an `id`, passes for a feed whose first line is torn. Any other unfinished JSON object only counts
  as torn if a group comes before it, or if the publisher was already running.
- `moves publish` keeps a group's line as it's given, from its opening brace on.
- If the feed is moved away or replaced, a running `moves publish` goes on with the file that now has its
  name, and only knows the ids in that one.
