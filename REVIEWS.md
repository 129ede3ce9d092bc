# Reviews

## 2027-01-09, at 282016d
One small bug. Nothing that was tried broke a crowd, published a report twice or lost one from a folder.

**Tried, on the built program**
- About 40 odd lines: other spellings of a number, repeated and nested fields, bad UTF-8, a byte order mark,
  odd white space and a 20 MB address. None put a number or an address in the log.
- 120 random series of three nights, in 1,250 runs, with withdrawals, a failing resolver, a slow publisher,
  changing limits, kills and signals. A third began with the build from before withdrawals. Each line was
  counted once, the feed agreed with the tally, and no address was left in the folder.
- A folder's file cut short and damaged at each byte. One that was removed or replaced while in use, reached
  through a link, or too large to save. A feed through a link, piped into itself, and a file that's no feed.
- Very long durations, too few descriptors, closed or full streams, 300,000 sample reports (32 s), and
  500,000 withdrawals (6 s). Power cuts and a clock that's set weren't tried.

### Bug: README.md's way to go on after a signal can skip a report (minor)
**Input.** A file with a line that holds only a vertical tab. The worker is stopped after three lines:

    ./moves sample --count 4 | sed '1a\\v' > reports.jsonl
    (head -3 reports.jsonl; sleep 2) |
      timeout 1 ./moves run --resolver './moves resolve' --publisher './moves publish feed.jsonl'
    LC_ALL=C grep -a '[^[:space:]]' reports.jsonl | tail -n +4    # README.md's advice, for "received":3

**Right answer.** The advice gives persons 3 and 4, who weren't read. The ticket says that it must stay true.

**What happened.** The tally has `"received":3`, with that line as `invalid`, and the advice gives only
person 4. Person 3 is in neither run's tally, and nothing warns of it. A line with only a form feed or
carriage returns is fine.

### For the owner to decide
README.md or NOTES.md allows each of these. Each was seen, and could hurt a user. The worst is first.

1. **One address that the resolver always fails on holds up the nightly run for a week.** It's retried until
   `--deadline`, which is 168h there. With one such report among three, the run was still going after 70 s,
   and the next night's was refused, with its withdrawals, as "another worker is using it". Stopping and
   repeating the command starts the wait again. The log doesn't name the line, so nobody knows whom to
   withdraw. Should lookups have a shorter limit of their own?
2. **Tonight's withdrawals lose to the groups that came due since last night.** 300 crowds came due between
   two runs, and the second run's input was just one withdrawal for each. None had been published when it
   began, but 202 of those canceled moves were. Should a run read withdrawals before it sends anything new?
3. **A group counts as sent even if no publisher ever ran.** After a run with `--publisher no-such-command`,
   the next run published the group, and its first line, a member's withdrawal, withdrew 0. The correction
   was then kept as a second move.
4. **A crowd can be one or two real households.** A family of five whose origin differed only in its spaces
   was published alone, by district. So was a family of four with one other person who moved four times.
5. **A batch can skip lines that were never received, and exit with 0.** Giving another file an old name
   skipped its withdrawal and its report, and only logged that 2 lines were skipped. And a file that ended in
   `{"withdr` counted that as `invalid`, so the whole withdrawal was skipped once the file was complete.

## 2027-01-09, a second review, at 68f0e8d
No new bug. The code is as the review above found it, so that review's bug and five questions are still open.

**Tried, on the built program**
- 24 series of 14 nights, shifting the date that the worker reads, with 290 municipalities, families, repeat
  movers, withdrawals, missed nights and changing limits. Each night's feed and counts matched a separate
  model of the rules, group for group. Also a clock that's set back or forward, between runs and during one.
- 576 runs with an error, a kill or SIGTERM planted at one system call. Repeating the command always gave the
  right feed and tally. A trace shows each sync before what depends on it, but no power was really cut.
- 64,000 pairs of withdrawals that raced their group to the publisher. The log always agreed with the feed.
- Three publishers on a feed that was emptied, moved, restored or edited between 9,000 groups, and failed
  syncs on a copied feed. No group was lost or doubled in it.
- A real terminal, with Ctrl-C, Ctrl-Z, Ctrl-D, a hangup and `| tee`. `nohup`, a log that isn't read, helpers
  that quit after each answer, odd option values and paths, nested folders, and 34 odd lines.
- README.md's figures for 100,000 waiting reports, and erasing within a minute, held. Memory stayed level
  over 600,000 reports. Withdrawing all of one unsent group is slow if it's huge: 0.7 s for 2,000 people, and
  21 s for 10,000. The largest group that formed from ordinary input had 1,220.

### For the owner to decide
README.md or NOTES.md allows each of these. Each was seen, and could hurt a user. The worst is first.

6. **If a night is cut short and the next runs before it's repeated, withdrawals act in the wrong order.**
   SIGTERM stopped Monday's batch after 221 of 599 lines. Tuesday's ran, and then Monday's was repeated.
   Tuesday's withdrawal of a Monday report withdrew 0, and that canceled move was then kept. Monday's
   withdrawal took back that person's new report from Tuesday. All three runs exited with 0, and none said
   that a batch was unfinished. Should a new batch be refused, or warned of, until the last one has ended?
7. **One run without the nightly options empties the folder.** 4,000 reports had waited a minute of their
   168h. A withdrawal was given by hand, with `--state` and no `--deadline`, so the default of 1m applied. All
   4,000 were published, none by district and 706 by country, before the line withdrew 0. The exit code was 0,
   and nothing warned of it. Should the folder remember its `--deadline` and `--max-waiting`?
8. **So does one run with a clock that's behind, once the clock is right again.** Reports were kept with
   `--deadline 168h`. A run with no input had a clock that was 30 days slow, and the next had the true time.
   Seconds had passed, but it counted 30 days: three reports were withheld as `no_company`, and in another
   folder 4,000 were published as in 7. Nothing warned of it. Should time count from the latest date seen?
9. **A group that the publisher always refuses holds up every later one, for good.** It's sent first on each
   run, `--drain` included, and its members can't be withdrawn. Three runs published nothing, though a good
   group was next. The tally shows it and the exit code is 1, but the only ways on are to fake its
   acknowledgment or to give up the folder. Should there be a way to set it aside?
10. **Putting back a copy of the folder undoes withdrawals.** A report that was logged and counted as withdrawn
    went out with the next batch. README.md only warns that reports may be published again. Should it say to
    repeat every batch since the copy, in order?
11. **Moving the feed away while a group is unconfirmed can publish it twice.** Its answer had been lost, and
    after the next run it was in both the old file and the new one, under the same id.
