# Notes

## Rules that must always hold
1. Every published group has at least the required number of different people, and of different households,
   even in the final drain, and whichever runs its reports came in.
2. A group's age range and areas contain the true age, origin and destination of each of its moves.
3. Each report is published in one group or counted as withheld: never both, twice or neither. That goes for a
   `withdrawn` one too. With `--state`, it may be kept until then.
4. A group counts as published only once it's acknowledged. Until then it's sent again unchanged, under the same
   id, by a later run too if there's `--state`. No other group has that id, even in another run.
5. Every acknowledged group is in the feed exactly once, however many publishers share it, unless the feed's disk
   fails as README.md's limits describe.
6. Nobody's number or address appears in a group or a log, and only its owner can read a folder. Those of a report
   that's published or withheld leave the folder within a minute, and before the tally is printed.
7. While a worker runs, no report waits for company past its deadline, and no more reports wait than the limit
   allows. With `--state`, that's from the end of the top of its input, when its limits apply to all that's kept.
8. With `--state`, whatever happens is saved within a second, and a group is saved before it's sent.
9. However often a run with `--batch` is stopped, killed or loses power, repeating its command receives each
   report and each withdrawal exactly once. Until it's finished, no line is received under another name or none.
10. A withdrawal never takes back another person's report, or one from a later line. At the top of the input, it
    takes back all of that person's reports that no earlier run sent or withheld.
11. Leaving an option out never changes a limit that the folder remembers.
12. A run that's refused reads no input, prints no tally and leaves the folder alone.

## Other rules
### Input and lookups
- Blank lines and unknown fields are skipped. A blank line has only spaces, tabs, carriage returns and form feeds.
  Any other bad line is withheld as `invalid`, counts in `received`, and is logged by its number.
- Input is read only as fast as it's resolved. Past its top, it isn't read while 100 groups are unacknowledged.
- A report's deadline and its lookup's `--patience` count from when a resolver takes it up. The lookup covers both
  addresses, and is given up at whichever is sooner. The log names its line, or `a kept report` of an earlier run.
- A helper's retries pause for 100 ms at first, and for at most 5 s. The publisher's errors go in the worker's log.
- A resolver may give fewer than three areas. Any below the third are never published. A move with fewer only
  looks like one with more once the level has dropped the extra names.
- The running counts are logged once a minute, and cover every run, like the tally.

### Groups
- Households' addresses are compared once the JSON is decoded.
- A group takes every lookalike that has reached its level. While it's short of people or of households, it adds
  younger reports, oldest first, which then lose detail sooner than they would have.
- What's overdue, or is drained, tries every level from the sharpest before it's withheld.
- Groups are published one at a time, oldest first. If one goes unacknowledged for `--patience`, the worker stops,
  and the groups that weren't sent are withheld as `stopped`, or kept with `--state`.
- A run that ends with an unconfirmed group exits with 1, even if an earlier run sent it first. `waiting` leaves
  that group out.

### Withdrawals
- A withdrawal's other fields are ignored. It's `invalid` if its value isn't a person's number, or if it names
  `withdraw` twice.
- A group that loses a report keeps its level and its turn, if the rest are still a crowd. Otherwise they wait
  again, with the deadlines that they had, and `--max-waiting` applies to them.
- A withdrawn report's lookup isn't begun. One that's under way gets a second more, and then its resolver is
  restarted.
- With `--state`, a withdrawal is logged only once it's saved. A kill just after the save can cost it that line.

### Stopping
- After a signal no more input is read. Lookups get half of `--grace`, and publishing gets all of it. Another
  Ctrl-C or SIGTERM ends both, unless it's within half a second of the first signal. SIGHUP never does. A failed
  read ends the input too, with the exit code 1.
- What a stop leaves unfinished is withheld as `stopped`, as is a half-read line that isn't blank so far. With
  `--state` it's kept, and a half-read line isn't received.
- With `--state`, the input only counts as ended if no signal follows within 100 ms, since Ctrl-C also ends the
  program that writes it.
- `--drain` drains once the input has ended and its lookups are done. If a signal or a failed read comes before
  that, or the worker gives up on the publisher, nothing is drained.
- A worker with `--state` that's stopping still acts on deadlines until its last group is acknowledged.
- If saving fails, or the folder can't be made, the worker says why, and exits with 1 and no tally.

### Going on from a folder
- At the top of the input, only an unconfirmed group is sent. When the top ends, the run does what has come due,
  hurries the oldest if too many wait, sends the other groups as they were formed, and starts the kept lookups.
- Blank, invalid and skipped lines don't end the top, and only time spent waiting for input counts toward its
  second. Nor does a signal or a failed read end it, since the unread rest may hold withdrawals. What's due is then
  left to the next run.
- A kept lookup asks about both addresses again. Its report gets a new deadline, as the youngest.
- The time between runs counts, unless the clock went back.
- A folder from before withdrawals has no true times for a group that outlasted a whole later run. If that group
  breaks up, its reports count as younger than they are, and wait for at most one more deadline.
- A batch's name is remembered for good, and compared as exact text. Its count includes withdrawals and invalid
  lines, but not blank ones. If the input has fewer lines than were received, all are skipped.
- A batch is unfinished from its run's first save, which comes before any input is read, until the end of its input
  is saved. Its lookups and groups needn't be done. So a run that's stopped after its last line, but before it has
  seen the end, leaves it unfinished, and so does a stopped repeat of a finished batch.
- A worker's folder is made private, even if it was there already. Other files that are put in it later are left
  alone.

### Refusals
- A folder is refused if it's damaged, can't be read, or has other things in it and isn't a worker's. So is one that
  another worker is still using after a second, since a killed one takes a moment to let go.
- `--min-people` can't change while any report is kept, and can't be above `--max-waiting`, whether each is given,
  remembered or the default.
- `--drain` and `--batch` need `--state`. A batch's name can't be empty, or only white space by Unicode.

### `moves publish`
- It keeps a group's line as it's given, from its opening brace on. After its start it reads only what's new, so a
  long feed is as quick to add to as a short one.
- It drops a torn last line from its file, but keeps a whole group that only lacks its line ending.
- It refuses a file that isn't a feed. One that has only zeros, or only the start of a JSON object with an `id`,
  passes for a feed whose first line is torn. Any other unfinished JSON object only counts as torn if a group comes
  before it, or if the publisher was already running.
