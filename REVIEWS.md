# Reviews

## 2027-01-09, at 282016d
One small bug. Nothing that was tried broke a crowd, published a report twice or lost one from a folder.

**Tried, on the built program**
- About 40 odd lines: other spellings of a number, repeated and nested fields, bad UTF-8, a byte order mark,
  odd white space and a 20 MB address. None put a number or an address in the log.
- 120 random series of three nights, in 1,250 runs, with withdrawals, a failing resolver, a slow publisher,
  changing limits, kills and signals. A third began with the build from before withdrawals. Each line was
  counted once, the feed agreed with the tally, and no address was left in the folder.
- A folder's file cut short and damaged at each byte. One that was removed or replaced while in use, reached
  through a link, or too large to save. A feed through a link, piped into itself, and a file that's no feed.
- Very long durations, too few descriptors, closed or full streams, 300,000 sample reports (32 s), and
  500,000 withdrawals (6 s). Power cuts and a clock that's set weren't tried.

### Bug: README.md's way to go on after a signal can skip a report (minor)
**Input.** A file with a line that holds only a vertical tab. The worker is stopped after three lines:

    ./moves sample --count 4 | sed '1a\\v' > reports.jsonl
    (head -3 reports.jsonl; sleep 2) |
      timeout 1 ./moves run --resolver './moves resolve' --publisher './moves publish feed.jsonl'
    LC_ALL=C grep -a '[^[:space:]]' reports.jsonl | tail -n +4    # README.md's advice, for "received":3

**Right answer.** The advice gives persons 3 and 4, who weren't read. The ticket says that it must stay true.

**What happened.** The tally has `"received":3`, with that line as `invalid`, and the advice gives only
person 4. Person 3 is in neither run's tally, and nothing warns of it. A line with only a form feed or
carriage returns is fine.

### For the owner to decide
README.md or NOTES.md allows each of these. Each was seen, and could hurt a user. The worst is first.

1. **One address that the resolver always fails on holds up the nightly run for a week.** It's retried until
   `--deadline`, which is 168h there. With one such report among three, the run was still going after 70 s,
   and the next night's was refused, with its withdrawals, as "another worker is using it". Stopping and
   repeating the command starts the wait again. The log doesn't name the line, so nobody knows whom to
   withdraw. Should lookups have a shorter limit of their own?
2. **Tonight's withdrawals lose to the groups that came due since last night.** 300 crowds came due between
   two runs, and the second run's input was just one withdrawal for each. None had been published when it
   began, but 202 of those canceled moves were. Should a run read withdrawals before it sends anything new?
3. **A group counts as sent even if no publisher ever ran.** After a run with `--publisher no-such-command`,
   the next run published the group, and its first line, a member's withdrawal, withdrew 0. The correction
   was then kept as a second move.
4. **A crowd can be one or two real households.** A family of five whose origin differed only in its spaces
   was published alone, by district. So was a family of four with one other person who moved four times.
5. **A batch can skip lines that were never received, and exit with 0.** Giving another file an old name
   skipped its withdrawal and its report, and only logged that 2 lines were skipped. And a file that ended in
   `{"withdr` counted that as `invalid`, so the whole withdrawal was skipped once the file was complete.
