// Finds a person's reports wherever they can still be taken back, and withholds them as withdrawn.
must only panic explicitly

import ./ledger { Ledger, are_added }
import ./planner { Planner }
import ./report { Id, Move, Person }

// What's left to do: these lookups have to be called off, and these moves, whose groups broke up,
// are waiting in the ledger but not yet in the planner.
pub data LooseEnds { lookups: List<Id>, ungrouped: List<Move> }

pub fn take_back(edit planner: Planner, edit ledger: Ledger, person: Person) -> LooseEnds {
  proved require planner.decisions.is_empty()
  proved require every id: Id { planner.room.get(id) == ledger.waiting.get(id) }
  claim ledger.is_clear_of(person)
  claim ledger.received == old ledger.received and ledger.withdrawals == old ledger.withdrawals + 1
  claim every move: Move {
    planner.times_held(move) + result.ungrouped.count_of(move)
      == Int(ledger.waiting.get(move.id) == move)
  }

  // Nobody else's report is withdrawn.
  claim never uses Ledger.withhold except [withdraw_lookups, withdraw_waiting]
  claim never uses Ledger.withdraw_from_group except [withdraw_from_groups]
  claim before withdraw_lookups(_, whose) { whose == person }
  claim before withdraw_waiting(_, _, whose) { whose == person }
  claim before withdraw_from_groups(_, whose) { whose == person }

  ledger.count_withdrawal()
  lookups = withdraw_lookups(edit ledger, person)
  withdraw_waiting(edit planner, edit ledger, person)
  prove every move: Move {
    planner.times_held(move) == Int(ledger.waiting.get(move.id) == move)
  }

  LooseEnds { lookups, ungrouped: withdraw_from_groups(edit ledger, person) }
}

fn withdraw_lookups(edit ledger: Ledger, person: Person) -> List<Id> {
  claim before Ledger.withhold(open, id, reason) {
    open.resolving.get(id) == person and reason == :withdrawn
  }

  claim every id: Id { ledger.resolving.get(id) != person }
  claim every id: Id { ledger.waiting.get(id) == (old ledger.waiting).get(id) }

  ids = ledger.lookups_of(person)
  for at, id in ids {
    invariant every other: Id {
      (ledger.resolving.get(other) == person) == ids[at..].has(other)
    }

    invariant every other: Id { ledger.waiting.get(other) == (old ledger.waiting).get(other) }

    ledger.withhold(id, :withdrawn)
  }

  ids
}

fn withdraw_waiting(edit planner: Planner, edit ledger: Ledger, person: Person) {
  proved require every id: Id { planner.room.get(id) == ledger.waiting.get(id) }
  claim every id: Id { planner.room.get(id) == ledger.waiting.get(id) }
  claim before Ledger.withhold(open, id, reason) {
    open.waiting.get(id)?.person == person and reason == :withdrawn
  }

  claim every id: Id { ledger.waiting.get(id)?.person != person }
  claim every id: Id { ledger.resolving.get(id) == (old ledger.resolving).get(id) }
  claim planner.decisions == old planner.decisions

  ids = planner.room.ids_of(person)
  for at, id in ids {
    invariant every other: Id { planner.room.get(other) == ledger.waiting.get(other) }
    invariant every other: Id {
      (ledger.waiting.get(other)?.person == person) == ids[at..].has(other)
    }

    invariant every other: Id {
      ledger.resolving.get(other) == (old ledger.resolving).get(other)
    }

    invariant planner.decisions == old planner.decisions

    planner.withdraw(id)
    ledger.withhold(id, :withdrawn)
  }
}

// Returns the other people's moves from the groups that broke up. It searches every unsent group.
// That's slow if an earlier run left thousands, as README.md's limits say.
fn withdraw_from_groups(edit ledger: Ledger, person: Person) -> List<Move> {
  proved require every id: Id {
    ledger.resolving.get(id) != person and ledger.waiting.get(id)?.person != person
  }

  claim before Ledger.withdraw_from_group(_, _, whose) { whose == person }
  claim ledger.is_clear_of(person) and are_added(old ledger.waiting, result, ledger.waiting)

  var ungrouped = List<Move>()
  first = ledger.first_unsent()
  for at in reverse first..ledger.outbox.size {
    invariant at <= ledger.outbox.size and ledger.first_unsent() == first
    invariant are_added(old ledger.waiting, ungrouped, ledger.waiting)
    invariant every id: Id {
      ledger.resolving.get(id) != person and ledger.waiting.get(id)?.person != person
    }

    invariant every later in at..ledger.outbox.size {
      every move in ledger.outbox[later].members { move.person != person }
    }

    if not ledger.outbox[at].members.any(move => move.person == person) { continue }
    if ledger.withdraw_from_group(at, person) is some(rest) { ungrouped.extend(rest) }
  }

  ungrouped
}
