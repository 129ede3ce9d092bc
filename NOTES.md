# Notes

## Open questions
- **Is a household company for itself?** SPEC.md asks for different *people*, and a report names no
  household. So five members of one family, in one age range, can make up a group of five.
- **What if a group is sent and never acknowledged?** Nobody can tell whether it was published.
  Calling it either published or withheld could be false, so the final tally lists it apart, as
  unconfirmed, with the exact line to deliver again. There is at most one such group in a run.
- **Should waiting reports survive a crash?** SPEC.md speaks of memory only, so no report is written
  to disk. After SIGKILL or a power cut they are gone, and there is no final tally. Feeding a report
  in a second time publishes it a second time.

## Rules that must always hold
1. Every published group has at least the required number of different people, even in the final
   drain. Several moves by one person count as one person.
2. A group's age range and areas contain the true age, origin and destination of each of its moves.
3. Each report is published in one group or counted as withheld: never both, twice or neither.
4. A group counts as published only once it's acknowledged. Until then it's sent again unchanged,
   under the same id.
5. Nobody's number or address appears in a group or a log.
6. No report waits for company past its deadline, and no more reports wait than the limit allows.
