# Anonymous move releases
Planners want to know where people are moving, but mustn't be able to pick anyone out. `moves run` reads reports
of household moves, and holds each until it can be published in a group of lookalikes. As a report's deadline
nears, its age range and areas are widened to find it company. A report that finds none is withheld.

## Try it
Build the program with `stet build -o moves`. It comes with stand-ins for the population register (`sample`), the
slow address service (`resolve`) and the planners' feed (`publish`), so this runs by itself, in a few seconds:

```sh
./moves sample --count 100 |
  ./moves run --resolver './moves resolve' --publisher './moves publish feed.jsonl' --resolvers 1 --deadline 1h
```

Each line of the input is a **report**, with a number for the person and an age from 0 to 130:

    {"person":1042,"age":34,"origin":"Storgatan 1, 754 00 Uppsala","destination":"Skolgatan 2, 247 00 Lund"}

Each line of feed.jsonl is a **group**. This one has eight people in their twenties, who moved within a county. An
area lists its county, municipality and district as far as they're told, so `[]` is the whole country.

    {"id":"b6c7531c-…","people":8,"moves":8,"min_age":20,"max_age":29,"origin":["Stockholms län"],"destination":["Stockholms län"]}

When the input ends, or on Ctrl-C, SIGTERM or SIGHUP, the worker **drains**: it publishes what it can without
waiting for the deadlines, and withholds the rest. Then it prints a **tally**:

    {"received":100,"published":99,"withheld":1,"withheld_because":{"invalid":0,"unknown_address":1,"lookup_failed":0,"no_company":0,"stopped":0}}

Of these 100 reports, 99 were published in groups. One was withheld because the resolver didn't know one of its
addresses. That's ordinary, and so is `no_company`, which means that a report found no group in time. The other
reasons are faults: a line was `invalid`, the resolver gave no answer (`lookup_failed`), or the run was `stopped`
too soon.

The exit code is 0 if all went well, 1 after a fault, and 2 if the run was refused, as for a wrong option.
`./moves run --help` lists the options.

## How groups form
A group needs `--min-people` (5) different people, from at least that many different households. Reports with
exactly the same origin and destination are one household, whose members may go to different groups or be withheld.

A report reaches the levels below at even intervals before its `--deadline` (1 minute). It's published as soon as
it has enough lookalikes at a level that it has reached.

| Eighths of the deadline | 0 | 1 | 2 | 3 | 4 | 5 | 6 | 7 |
|-|-|-|-|-|-|-|-|-|
| Age range, in years | 5 | 5 | 10 | 10 | 20 | 40 | any | any |
| Areas | district | municipality | municipality | county | county | county | county | country |

When more than `--max-waiting` (10,000) reports wait, the oldest goes out at once at the sharpest level that has
a crowd, or is withheld. A waiting report takes 2 to 4 KB of memory, and about 160 bytes on disk.

## A nightly run
Good detail takes days of waiting. With `--state`, the worker doesn't drain. It keeps what's waiting in a private
folder, and the next run goes on from there. Here the first line makes up a night's reports:

```sh
./moves sample --count 1000 > reports-2027-01-09.jsonl
./moves run --resolver './moves resolve' --publisher './moves publish nightly.jsonl' \
  --deadline 168h --max-waiting 100000 --state held --batch 2027-01-09 < reports-2027-01-09.jsonl
```

About 50 of them go out at once, and the tally counts most of the rest as `waiting`. The tally covers every run on
the folder, while the exit code speaks for this run alone. The folder remembers `--deadline`, `--max-waiting` and
`--min-people` for a run that leaves them out. To drain it, add `--drain`.

**After any stop, kill or power cut, repeat the command.** `--batch` names the input, and a repeat skips the lines
that were already received, so give each input a name of its own. Until a batch has been read to its end, any run
without its name is refused. If its file is lost, repeat it with `< /dev/null`.

## Withdrawals and corrections
A `withdraw` line takes back each of that person's earlier reports that hasn't been sent to the publisher or
withheld. Later reports are treated as usual, so a correction is a withdrawal and then a new report:

    {"withdraw":1042}
    {"person":1042,"age":34,"origin":"Storgatan 1, 754 00 Uppsala","destination":"Skolgatan 20, 247 00 Lund"}

The log says `moves: line 1 withdrew 1`, or 0 if it came too late or nobody matched. From then on the tally counts
such lines as `withdrawals`, apart from `received`, and their reports as `withdrawn`, which is no fault.

**Put each night's withdrawals first.** A run on a folder acts on the **top of its input** before it does anything
that has come due since the last run. The top ends at the first new report, at the input's end, or once the run has
waited a second in all for input.

## Your own resolver and publisher
Both helpers are shell commands that answer each line of their input with one line of JSON, and flush it. One that
quits, stalls or gives an answer that doesn't fit is restarted and asked again, for up to `--patience` (5 minutes).

The **resolver** repeats the address and adds its areas, or `[]` if it's unknown. Its errors are discarded, since
they may name addresses. To see them, end its command with `2>> FILE`.

    {"address":"Skolgatan 2, 247 00 Lund"}
    {"address":"Skolgatan 2, 247 00 Lund","areas":["Skåne län","Lund","Dalby"]}

The **publisher** gets a group, and answers with its id, as in `{"ack":"b6c7531c-…"}`, once the group is safely
kept. It has to keep each id only once, since a group is sent again if its answer is lost. Any number of
`moves publish` may share one file.

## Limits
### These can expose a person
- **A group hides only who is in it.** Someone who knows of a move may learn where it went, since all of its group
  went to the same area. The time at which a group appears says something about its newest member, `moves` above
  `people` shows that someone moved twice, and the range 130-130 is an exact age.
- **A crowd can be one or two real households,** since addresses are compared as exact text. A family of five whose
  origin is spelled in five ways, even just by its spaces, is published alone. So is a family of four with one
  other person who moved four times.
- **A withdrawal is too late once its report's group has been sent,** even if no answer came. A correction is then
  published as well. A group counts as sent even if no publisher ever ran, as after a mistyped `--publisher`.
- **A withdrawal below the top of the input may come too late.** It only acts when its line is read, and groups may
  go out while it waits behind slow lookups or a backlog. That includes one that follows a single new report, or
  that a slow program writes after the top's second is up.
- **The folder holds people's numbers and addresses.** It isn't encrypted, and erasing a report doesn't wipe the
  disk's freed blocks or any backup. After a kill or a failed save, the erasing waits for the next run.
- **The folder is the only record of what was received.** If you empty it, or put back an older copy, repeating a
  command can publish its reports again. An older copy also undoes the withdrawals since then, so reports that were
  logged as withdrawn can be published.

### These can lose a report or a withdrawal
- **Without `--state`, waiting reports are in memory only.** After SIGKILL or a power cut they're gone, and there's
  no tally.
- **A batch's name is trusted.** If you give another file an old name, as many of its lines are skipped as that name
  has received, including withdrawals. The log says how many, and the exit code is still 0.
- **A batch's last line is received even with no line ending.** If the program that writes the input dies in
  mid-line, and the worker gets no signal, that half line is `invalid`, and is skipped from then on, even if it was
  to be a withdrawal. The batch counts as finished, too. So feed a batch from a finished file.
- **A resolver's outage costs reports once it outlasts `--patience`.** Each of the `--resolvers` then withholds a
  report and takes up the next, so a long input keeps the run going. Repeating the batch doesn't bring them back.
  The log has their line numbers, so you can give them again under a new name.
- **One run with a slow clock can empty the folder.** If its clock is 30 days behind, the next run counts 30 days as
  having passed. All that this makes due is published with less detail, or withheld, with no warning.
- **An older version's folder only remembers `--min-people`.** Give `--deadline` and `--max-waiting` on its next run,
  or the defaults apply. Its batches count as finished, and the older version refuses it once this one has used it.
- **The feed needs a disk that works.** If a sync fails, its publisher takes its line back and exits. If the disk
  refuses that too, or the line's publisher was killed, a later power cut may lose that line and what follows. So
  if a publisher reports a disk error, stop them all, and replace the feed with a copy of it.
- **After a signal, input that wasn't read is in no tally.** To go on without `--state`, skip as many lines that
  aren't blank as `received` and `withdrawals` add up to. If those were 1200 and 34:

      LC_ALL=C grep -a "$(printf '[^ \t\r\f]')" reports.jsonl | tail -n +1235 | ./moves run …

  Use your own copy of the input, and not what's left in its pipe, since the last line may be only half read. That
  one is withheld as `stopped`, even if it was to be a withdrawal. The signal drained the earlier reports, so the
  remaining withdrawals can't take those back.

### These can repeat or delay a group
- **Without `--batch`, every line is new,** so a report that's fed in twice can be published twice.
- **A group that's never acknowledged stays `unconfirmed`.** The tally shows it apart, as neither published nor
  withheld, and a run has at most one. To settle it, give it to the publisher again, which you can do while the
  next worker runs. With `--state`, the next run does that.
- **Moving the feed away while a group is unconfirmed can publish it twice.** A publisher only knows the ids in the
  file that now has the feed's name, so the group may end up in both files.
- **A group that the publisher always refuses holds up every later one.** With `--state`, each run sends it first,
  even with `--drain`, and exits with 1. Its members can't be withdrawn, and it can't be set aside. The only ways
  on are a publisher that acknowledges it, or giving up the folder.
- **Withdrawals are slow among very many unsent reports in groups.** Withdrawing all of one group of 10,000 people
  takes about 20 s. If an earlier run left 20,000 groups unsent, 100,000 withdrawals at the top take about 40 s.
- **Large folders and feeds take a moment to open.** Going on with 100,000 waiting reports takes a second or two.
  Each `moves publish` holds up the others for about a second per million groups when it starts. After a kill or
  another program's write, or on a disk with no extended attributes, checking the feed takes about 25 ms per 100 MB.

## What's proved, and what's only tested
The compiler proves these rules for every input:
- Every group that's sent has at least `--min-people` different people and households, in the drain too, and its
  ranges contain each member's age and areas. That includes reports and groups that are read from a folder.
- A group gives only its id, two counts, and the ranges that each member would get alone. Those are never sharper
  than a district or a fixed range of five years, except that 130 is a range by itself.
- Each report is in exactly one place: being looked up, waiting, in one outgoing group, published or withheld. The
  last two are final, and the tally adds up.
- After its lookup, a report keeps its own person, household and age, and its areas come from answers that name and
  know its two addresses. Two reports are one household just if both of their addresses are the same.
- Once a group is sent, it and its id stay the same, and it isn't counted as published until an answer names that id.
- A withdrawal takes back all of that person's waiting reports, and nobody else's. It never changes a group that has
  been sent, and what it takes is never published. It also takes their lookups and their reports in unsent groups,
  but keeping track of whose each lookup is, and of which groups are unsent, is only tested.
- At the top of the input, no group is sent for the first time, and the timer publishes and withholds nothing. When
  the top ends, and that lookups, the drain and a broken group's other reports wait for that, is only tested.
- Past the top, or without `--state`, no more than `--max-waiting` reports wait, and the timer is due by the next
  deadline. Acting on it leaves nothing overdue, and a drain leaves nothing waiting. That supposes that the reports'
  times are in the order of the input and not in the future, which is only tested.
- Saving a change never alters the folder's number of reports, except that receiving one adds one. Each line that's
  saved adds one to its batch's count.
- A run marks its batch as unfinished, and no run starts without that name on a folder that has the mark. That only
  the input's real end clears it is only tested.
- Leaving an option out never changes a limit that was read from the folder. A `--deadline` that's given,
  `--timeout`, `--patience`, `--grace` and `--resolvers` reach the code that acts on them, and no lookup is given
  longer than `--patience`.
- Choosing groups can't crash the worker, short of running out of memory.

Each proof is about a single run. It stops at the lines that are read and written, and doesn't say that anything ever
finishes or is published. The proofs assume Stet's library, and that one task uses the shared state at a time.

Some rules are **checked as the worker runs**: that no report is handled twice, that the group that it counts as
published is the one that it sent, and that each change and each report's number fits the folder. A failed check
would crash it, with no tally. It also refuses a folder as damaged if a group in it isn't a crowd.

Everything else is **only tested**:
- Tests show that lines are read, counted and written correctly, that a withdrawal acts in its turn, and that nobody's
  number or address is logged. The resolver is trusted to tell the truth, and the publisher to keep what it
  acknowledges.
- Which reports are grouped or withheld, at which level and when, is compared with a plain model.
- Simulated stops, kills, power cuts and disk errors, and real kills, show that the next run gets back what the last
  one held, and that a group is saved before it's sent. So it's only tested that repeating a command receives each
  line once, puts no report in two groups and undoes no withdrawal, and that `moves publish` keeps each group once.
- Tests alone cover the timer and the drain being run, the options' effects, retries, signals, exit codes, refusals,
  unique group ids, the folder's privacy, older folders, and all that a withdrawal at the top takes back.

Run `stet prove` for the proofs, and `stet test --scripts` for the tests. A module's tests are beside it, and
src/scenarios/ runs the whole worker on a simulated machine, with a file for each topic. The scripts in test/ run the
built program, including the examples above.
