// Rebuilds the ledger and the planner from what a folder has kept.
must only panic explicitly

import ./group { Group, MinPeople }
import ./kept { Kept }
import ./ledger { Ledger }
import ./planner { Planner, Policy }
import ./refusal { Refusal }
import ./report { Id }

// This takes what's kept as `Kept.start_run` has just left it, and decides nothing.
pub fn ledger_and_planner(policy: Policy, kept: Kept, now: MonotonicTime) -> (Ledger, Planner) {
  claim if succeeds {
    result.0.min_people == policy.min_people and result.0.published == kept.published
  }

  claim if succeeds { result.1.policy == policy and result.1.decisions.is_empty() }
  claim if succeeds {
    every id: Id { result.1.room.get(id) == result.0.waiting.get(id) }
  }

  var ledger = ledger_with_groups(policy.min_people, kept, now)
  var planner = Planner.new(policy)
  for _, resolved in kept.waiting {
    invariant every other: Id { planner.room.get(other) == ledger.waiting.get(other) }

    move = resolved.move(now)
    if not ledger.resolving.has(move.id) { misnumbered() }
    planner.put_back(move)
    ledger.resolve(move)
  }

  ledger.start_diary(now)
  (ledger, planner)
}

// Admits every report that's kept, and takes over the groups. Each group is checked again, so a
// folder can't get one out that isn't a crowd.
fn ledger_with_groups(min_people: MinPeople, kept: Kept, now: MonotonicTime) -> Ledger {
  claim if succeeds {
    result.min_people == min_people and result.published == kept.published
  }

  claim if succeeds {
    every id: Id { not result.waiting.has(id) }
  }

  var ledger = Ledger.after(min_people, kept.published, kept.withheld, kept.withdrawals)
  for (id, person) in kept.people() {
    if ledger.admit_kept(person) != id { misnumbered() }
  }

  for formed in kept.outbox {
    members = formed.members.map(member => member.move(now))
    ledger.admit_group(Group.form(min_people, formed.level, members) else fail Refusal.damaged)
  }

  if kept.sent_as is some(id) and ledger.send(id) is none { fail Refusal.damaged }
  ledger
}

fn misnumbered() -> never { panic("what's kept is numbered as the ledger admits it") }
