# Anonymous move releases
`moves run` reads reports of household moves, and holds each until it can be published in a crowd of
lookalikes. It widens age ranges and areas as a report's deadline nears, and withholds the reports
that find no company.

Build it with `stet build -o moves`. It comes with stand-ins for the register (`sample`), the slow
address service (`resolve`) and the planners' feed (`publish`), so you can try it by itself:

    ./moves sample --count 1000 --interval 5ms |
      ./moves run --resolver './moves resolve' --publisher './moves publish feed.jsonl' --deadline 8s
    head feed.jsonl

Without `--state`, the end of the input, Ctrl-C, SIGTERM or SIGHUP drains what's waiting. The worker then
prints a tally of what was published and withheld, and why. It exits with 0, with 1 if a fault or a hurried
stop cost any report, or with 2 for a wrong option. `./moves run --help` lists the options.

## A nightly run
Good detail takes days of waiting. With `--state DIR`, the worker keeps all that it holds in that folder,
which it makes if it's missing, and the next run goes on from there. Run this each night:

    ./moves run --resolver './moves resolve' --publisher './moves publish feed.jsonl' \
      --deadline 168h --max-waiting 100000 --state held --batch 2027-01-09 < reports-2027-01-09.jsonl

**After any stop, kill or power cut, repeat the command.** `--batch` names the input, and the folder
remembers how many of its lines were received, including withdrawals and invalid ones, and leaving out blank
ones. A later run with that name skips that many, without comparing them, and logs it. So give each input a
name of its own. Without `--batch`, every line is new.

- **Unfinished batches.** A batch is unfinished if its latest run, for whatever reason, didn't receive its input
  to the end. Until it's finished, any run without that `--batch` is refused, with a message that names it. If
  its file is lost, repeat it with `< /dev/null`, which finishes it too.
- **Options.** A `--deadline`, `--max-waiting` or `--min-people` that's left out is as in the folder's last
  run, or the default if the folder doesn't say. A folder from an older version only says its `--min-people`,
  so give the other two on its next run. No other option is remembered.
- **Stopping.** Neither the end of the input nor a signal drains. Lookups finish and formed groups are
  published, within `--grace` after a signal, and the rest is kept. A half-read line isn't received. With
  `--drain`, the end of the input does drain, so `--drain < /dev/null` empties the folder of reports.
- **Going on.** A run first sends any group that wasn't acknowledged, unchanged and under its old id, and acts
  on the withdrawals at the top of its input. Only then does it do all that has come due under its `--deadline`
  and `--max-waiting`, sharpest level first, send other groups, and start any unfinished lookup again, with a
  new deadline. The time between runs counts, unless the clock went back. With 100,000 waiting, going on takes
  a second or two.
- **The top of the input** ends at the first new report, at the input's end, or once the run has waited a second
  in all for input. Blank, invalid and skipped lines don't end it. A withdrawal there takes back all of that
  person's reports that no earlier run sent or withheld, so put each night's withdrawals first. A run that's
  stopped before the top ends leaves the rest to the next.
- **The tally** covers every run on the folder, and gains `waiting`: the kept reports, apart from any
  `unconfirmed` group's. The exit code speaks for this run alone, and `waiting` is no fault.
- **Saving.** Whatever happens is saved within a second, and a group before it's sent. If saving fails, the
  worker says why, and exits with 1 and no tally.
- **Privacy.** Only its owner can read the folder. The number and addresses of a report that's published or
  withheld leave it within a minute, and before the tally is printed.
- **Refusals.** A run exits with 2, reads no input and leaves the folder alone if another worker is using
  it, if it's damaged, if it has other things in it and isn't a worker's, if another batch is unfinished, or
  if `--min-people` has changed while any report is kept. So does one with an empty or blank `--batch`, or with
  `--drain` or `--batch` and no `--state`.

## Withdrawals and corrections
A line with a `withdraw` field takes back each of that person's reports, from earlier lines or earlier runs,
that hasn't been sent to the publisher or withheld, even during its lookup. The rest of the household stays.
Later reports are treated as usual, so a correction is a withdrawal and then a new report:

    {"person":1042,"age":34,"origin":"Storgatan 1, 754 00 Uppsala","destination":"Skolgatan 2, 247 00 Lund"}
    {"withdraw":1042}
    {"person":1042,"age":34,"origin":"Storgatan 1, 754 00 Uppsala","destination":"Skolgatan 20, 247 00 Lund"}

- **The log** says `moves: line 2 withdrew 1`, or 0 if it came too late or nobody matched. With `--state`,
  that's logged once it's saved.
- **The tally** withholds those reports as `withdrawn`, and counts the lines as `withdrawals`, which
  `received` leaves out. Both fields appear once there has been a withdrawal, and neither is a fault.
- **A group that hasn't been sent** goes on without the report if the rest are still a crowd. Otherwise they
  wait for company again, with the deadlines that they had.
- **The line's other fields** are ignored. If the value isn't a person's number, the line is `invalid`.

## Detail, time and memory
A report reaches these levels at even intervals before its `--deadline` (1 minute). It's published as
soon as `--min-people` (5) different people, from at least that many different households, look alike at
a level that it has reached.

| Eighths of the deadline | 0 | 1 | 2 | 3 | 4 | 5 | 6 | 7 |
|-|-|-|-|-|-|-|-|-|
| Age range, in years | 5 | 5 | 10 | 10 | 20 | 40 | any | any |
| Areas | district | municipality | municipality | county | county | county | county | country |

When more than `--max-waiting` (10,000) reports wait, the oldest goes out at once at the sharpest level
that has a crowd, or is withheld. A waiting report takes 2 to 4 KB of memory, and about 160 bytes in a
`--state` folder.

Reports with the same origin and the same destination are one household. Addresses are compared as exact
text, once the JSON is decoded, so a household that's spelled in two ways, or that moves twice, counts as
two. Its members may share a group or go to different ones, and some may be withheld while others are
published. A group doesn't say how many households it has.

## Formats
Everything is JSON, one value to a line. A report on standard input has a number for the person, and an
age from 0 to 130:

    {"person":1042,"age":34,"origin":"Storgatan 1, 754 00 Uppsala","destination":"Skolgatan 2, 247 00 Lund"}

The two helpers are shell commands that answer each line of their input with one line, and flush it. One
that quits, stalls or gives an answer that doesn't fit is restarted and asked again. The publisher's errors
go in the worker's log. The resolver's are discarded, since they may name addresses. To see them, end its
command with `2>> FILE`.

A lookup is given up after `--patience` (5 minutes), or at its report's deadline if that's sooner. The report is
withheld as `lookup_failed`, and the log says `moves: line 2 is withheld: its lookup failed`. For a lookup that
an earlier run left, it says `a kept report` in place of `line 2`.

The **resolver** repeats the address, and adds its county, municipality and district, or `[]` if it's unknown:

    {"address":"Skolgatan 2, 247 00 Lund"}
    {"address":"Skolgatan 2, 247 00 Lund","areas":["Skåne län","Lund","Dalby"]}

The **publisher** gets a group, in which `[]` is the whole country, and answers with its id once it's
safely kept. It has to keep each id only once, since a group is sent again if its answer is lost.

    {"id":"afeaf8da-…","people":5,"moves":5,"min_age":30,"max_age":39,"origin":["Uppsala län"],"destination":["Skåne län"]}
    {"ack":"afeaf8da-…"}

Any number of `moves publish` may add to one file at once. They lock it for one group at a time, keep each
id once between them, and drop a line that a killed one left unfinished. Each reads the whole feed when it
starts, which holds the others up for about a second per million groups. After that it reads only what's
new, so a long feed is as quick to add to as a short one. That relies on a checksum in one of the file's
extended attributes. After a kill or another program's write, or on a disk with no such attributes, the
checksum is worked out again, at about 25 ms per 100 MB.

## Limits
**A group hides only who is in it.** Someone who knows of a move may learn where it went, since all of its
group went to the same area. The time at which a group appears says something about its newest member,
`moves` above `people` shows that someone moved twice, and the range 130-130 is an exact age.

**A crowd can be one or two real households,** since addresses are compared as exact text. A family of five whose
origin is spelled in five ways, even just by its spaces, is published alone. So is a family of four with one
other person who moved four times.

**A group that's never acknowledged stays `unconfirmed`.** Nobody can tell whether it was published, so the
tally lists it apart, as neither published nor withheld. A run has at most one. Give it to the publisher
again to settle it, which you can do while the next worker runs. With `--state`, the next run does that.

**A group that the publisher always refuses holds up every later one.** With `--state`, each run sends it first,
even with `--drain`, and exits with 1. Its members can't be withdrawn, and it can't be set aside. The only ways
on are a publisher that acknowledges it, or giving up the folder.

**A withdrawal is too late once its report's group has been sent,** even if that group is `unconfirmed`, since
it may be in the feed. A correction is then published as well. A group counts as sent even if no publisher ever
ran, as after a mistyped `--publisher`.

**A withdrawal below the top of the input may come too late.** It only acts when its line is read. By then the
run has done what came due, and groups may go out while the line waits behind slow lookups or a backlog. That
includes one that follows a single new report, or that a slow program writes after the top's second is up.

**Withdrawals are slow among very many unsent reports in groups.** Withdrawing all of one group of 10,000 people
takes about 20 s. If an earlier run left 20,000 groups unsent, 100,000 withdrawals at the top take about 40 s.

**A resolver's outage costs reports once it outlasts `--patience`.** Each of the `--resolvers` then withholds a
report and takes up the next, so a long input still keeps the run going. Repeating the batch doesn't bring those
reports back. The log has their line numbers, so you can give them again under a new name.

**Without `--state`, waiting reports are kept in memory only.** After SIGKILL or a power cut they're gone,
and there's no tally. Without `--batch`, a report that's fed in a second time can be published a second time.

**A `--state` folder is the only record of what was received.** If you empty it, or put back an older copy,
repeating a command can publish its reports again. An older copy also undoes the withdrawals since then, so
reports that were logged as withdrawn can be published. It isn't encrypted, and erasing a report doesn't wipe
the disk's freed blocks or any backup. After a kill or a failed save, the erasing waits for the next run.
An older version's folder still works, and its batches count as finished. Once this version has used it, the
older one refuses it.

**One run with a slow clock can empty the folder.** If a run's clock is 30 days behind, the next run with the true
time counts 30 days as having passed. All that this makes due is published with less detail, or withheld, with no
warning.

**A batch's name is trusted.** If you give another file an old name, as many of its lines are skipped as that name
has received, including withdrawals. The log says how many, and the exit code is still 0.

**A batch's last line is received even with no line ending.** If the program that writes the input dies in
mid-line, and the worker gets no signal, that half line is counted as `invalid`, and is skipped from then
on, even if it was to be a withdrawal. The batch counts as finished, too. So feed a batch from a finished file.

**The feed needs a disk that works.** If a sync fails, its publisher takes its line back and exits. If the
disk refuses that too, or the line's publisher was killed, the others can't tell that the line isn't safe,
and a later power cut may lose it and what follows. So if a publisher reports a disk error, stop them all,
and replace the feed with a copy of it.

**Moving the feed away while a group is unconfirmed can publish it twice.** A publisher only knows the ids in the
file that now has the feed's name, so the group may end up in both files, under the same id.

**After a signal, input that wasn't read isn't received,** so it's in no tally. `received` and any
`withdrawals` together count the lines that were read, in order, including invalid ones and leaving out blank
ones. A blank line has only spaces, tabs, carriage returns and form feeds. To go on without `--state`, skip that
many lines that aren't blank. If `received` was 1200 and `withdrawals` was 34:

    LC_ALL=C grep -a "$(printf '[^ \t\r\f]')" reports.jsonl | tail -n +1235 | ./moves run …

Go on from your own copy of the input, and not from what's left in its pipe, since the last line that was
received may be only half read. That one is withheld as `stopped`, even if it was to be a withdrawal, and the
exit code is then 1. The signal drained the earlier reports, so the remaining withdrawals can't take those back.

## What's proved, and what isn't
**Proved**
- Every group that's sent has at least `--min-people` different people, and that many different households,
  in the drain as at any other time. Its age range and areas contain each member's. That covers reports and
  groups from earlier runs, as they're read from the folder.
- A group gives only its id, two counts, and the ranges that each member would get alone. Those don't depend on
  who moved, and are never sharper than a district or a fixed range of five years (130 is a range by itself).
- Choosing groups can't crash the worker, short of running out of memory.
- Each report is in exactly one place: being looked up, waiting, in one outgoing group, published or
  withheld. The last two are final. The tally's published, withheld, waiting and unconfirmed add up to its
  received.
- A withdrawal takes back all of that person's waiting reports, and none of anyone else's. It never changes
  a group that has been sent, and what it takes is never published. It also takes back that person's lookups
  and their reports in unsent groups, but keeping track of whose each lookup is, and of which groups are
  unsent, is only tested.
- After its lookup, a report keeps its own person, household and age. Its areas come from answers that name
  its two addresses, and neither address was unknown. Two reports are one household just if both of their
  addresses are the same.
- Once a group is sent, it and its id stay the same, and it doesn't count as published, until an answer names
  that id.
- Saving a change never alters the folder's number of reports, except that receiving one adds one. Each line
  that's saved, including a withdrawal, adds one to its batch's count.
- Leaving an option out never changes a limit that was read from the folder.
- No run starts under another name, or under none, on a folder that says that a batch is unfinished. A run marks
  its own batch as unfinished. That only the input's real end clears the mark is only tested.
- At the top of the input, no group is sent for the first time, and the timer publishes and withholds nothing.
  When the top ends, and that lookups, the drain and a broken group's other reports wait for that, is only tested.
- Past the top, or without `--state`, no more than `--max-waiting` reports wait for company.
- Past the top, or without `--state`, the worker's timer is due no later than the next deadline. Acting on it
  leaves no report waiting past its deadline, and a drain leaves none waiting at all. That supposes that the
  reports' times are in the order of the input, and not in the future.
- A `--deadline` that's given, `--timeout`, `--patience`, `--grace` and `--resolvers` reach the code that acts on
  them. No lookup is given longer than `--patience`.

**Each proof is about a single run.** That the next run gets the same reports, withdrawals, group ids, limits
and unfinished batch from the folder is only tested. The proofs also stop at the lines that are read and written,
and don't say that anything ever finishes or is published. They assume Stet's library, and that one task uses the
shared state at a time.

**Checked at run time**
- That no task resolves or withholds a report twice, and that the group that's acknowledged is still the one
  that was sent. With `--state`, that each change fits what's kept before it's saved, and that a new run
  numbers its reports as the folder does. A failed check would crash the worker, with no tally.
- That each group that's read from a folder is a crowd. If one isn't, the folder is refused as damaged.

**Only tested**
- That each line of input is counted and reaches a resolver unchanged, and that the helpers' lines are read
  and written correctly. The resolver is trusted to tell the truth, and the publisher to keep what it
  acknowledges.
- Which reports are grouped or withheld, at which level and when. That's against a plain model, with areas
  of one to five names.
- That the reports' times are in order, that the worker acts on its timer and drains at the end, and that the
  options above have their effects.
- That every change is saved, that a group is saved before it's sent, and that the folder gives back what the
  worker held, with its people, households, times and group ids. So it's only tested that repeating a command
  receives each report once and puts none in two groups. That's through stops, kills, power cuts and disk
  errors in a simulation, and through real kills.
- That a withdrawal's line is read correctly and acts in its turn, so that it spares later reports, and that
  it's logged. That a withdrawn report stays withdrawn in later runs, through the same faults, and that a
  broken group's other reports keep their deadlines. That an older version's folder still works.
- That a withdrawal at the top takes back all of that person's reports that no earlier run sent or withheld.
- That a failed lookup is given up in time and logged, and that the way to go on after a signal skips just the
  lines that were read.
- The folder's privacy and refusals, how soon a change is saved, and when `--drain` drains.
- That no two groups get the same id, even in different runs.
- Retries, signals, exit codes, input that can't be read, and that no person or address is in the worker's log.
- That `moves publish` keeps each group once, even when several share a file, one is killed or the power is
  cut, and that it leaves other files alone.
