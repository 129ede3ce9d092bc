# Anonymous move releases
`moves run` reads reports of household moves, and holds each until it can be published in a crowd of
lookalikes. It widens age ranges and areas as a report's deadline nears, and withholds the reports
that find no company.

Build it with `stet build -o moves`. It comes with stand-ins for the register (`sample`), the slow
address service (`resolve`) and the planners' feed (`publish`), so you can try it by itself:

    ./moves sample --count 1000 --interval 5ms |
      ./moves run --resolver './moves resolve' --publisher './moves publish feed.jsonl' --deadline 8s
    head feed.jsonl

The end of the input, Ctrl-C, SIGTERM or SIGHUP drains what's waiting. The worker then prints a tally
of what was published and withheld, and why. It exits with 0, with 1 if a fault or a hurried stop cost
any report, or with 2 for a wrong option. `./moves run --help` lists the options.

## Detail, time and memory
A report reaches these levels at even intervals before its `--deadline` (1 minute). It's published as
soon as `--min-people` (5) different people look alike at a level that it has reached.

| Eighths of the deadline | 0 | 1 | 2 | 3 | 4 | 5 | 6 | 7 |
|-|-|-|-|-|-|-|-|-|
| Age range, in years | 5 | 5 | 10 | 10 | 20 | 40 | any | any |
| Areas | district | municipality | municipality | county | county | county | county | country |

When more than `--max-waiting` (10,000) reports wait, the oldest goes out at once at the sharpest level
that has a crowd, or is withheld. A waiting report takes about 2.5 KB.

## Formats
Everything is JSON, one value to a line. A report on standard input has a number for the person, and an
age from 0 to 130:

    {"person":1042,"age":34,"origin":"Storgatan 1, 754 00 Uppsala","destination":"Skolgatan 2, 247 00 Lund"}

The two helpers are shell commands that answer each line of their input with one line, and flush it. One
that quits, stalls or gives an answer that doesn't fit is restarted and asked again.

The **resolver** repeats the address, and adds its county, municipality and district, or `[]` if it's unknown:

    {"address":"Skolgatan 2, 247 00 Lund"}
    {"address":"Skolgatan 2, 247 00 Lund","areas":["Skåne län","Lund","Dalby"]}

The **publisher** gets a group, in which `[]` is the whole country, and answers with its id once it's
safely kept. It has to keep each id only once, since a group is sent again if its answer is lost.

    {"id":"afeaf8da-…","people":5,"moves":5,"min_age":30,"max_age":39,"origin":["Uppsala län"],"destination":["Skåne län"]}
    {"ack":"afeaf8da-…"}

If the worker stops while a group is unacknowledged, the tally has that group as `unconfirmed`. Give it to
the publisher again to settle it.

## What's proved, and what isn't
**Proved**
- The ledger hands out no group with fewer different people than its minimum, or whose age range or areas
  miss a member's. That holds because each group is checked as it's formed, in the drain as at any other
  time. A failed check would crash the worker, and it's only tested that the planner never causes one.
- Blurring a move, at any level, gives ranges that contain its age and its areas.
- Each report in the ledger is in exactly one place: resolving, waiting, one outgoing group, published or
  withheld. The last two are final. The tally's published, withheld and unconfirmed add up to its received.
- The publishing task sends only the ledger's groups. The ledger counts one as published only when it's
  given the id that the group was sent under.

**Only tested**
- That each line reaches the ledger with its own age and the resolver's areas, that the options reach it,
  and that the helpers' answers are read correctly. The resolver is trusted to tell the truth.
- Which reports are grouped and when, the deadlines and `--max-waiting`, against a plain model.
- Retries, signals, and that no person or address is in a group or the worker's log.

A crowd isn't full anonymity. Someone who knows of a move may learn where it went, since all of its group
went to the same area, and the time at which a group appears says something about its newest member.
