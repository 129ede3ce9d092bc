// The state that the worker's tasks share. Each method makes a whole change without waiting, and
// enters the planner's decisions in the ledger before it returns.
must only panic explicitly

import tasks
import ./group { Release }
import ./ledger { Ledger, Reason, Tally, are_waiting, moves_of }
import ./planner { Decision, Planner, Policy, times_in }
import ./report { Id, Move }

// With this many groups unacknowledged, no more input is read.
pub const max_backlog = 100

// Woken at each change that a task may be waiting for.
pub const changed = tasks.Notify.new()

pub shared port Desk = State {
  admit,
  withhold,
  resolve,
  advance,
  stop_reading,
  drain,
  send,
  acknowledge,
  next_due,
  is_backed_up,
  has_groups,
  is_reading,
  is_drained,
  progress,
  final_tally,
}

pub type State { ledger: Ledger, planner: Planner, phase: Phase = :reading }
  // The planner and the ledger have the same reports waiting, and the same idea of a crowd.
  claim @planner.decisions.is_empty()
  claim every id: Id { @planner.room.move(id) == @ledger.waiting.get(id) }
  claim @planner.policy.min_people == @ledger.min_people
  // No more reports wait than the limit allows.
  claim @planner.room.size() <= @planner.policy.max_waiting
  claim every method {
    @ledger.min_people == old @ledger.min_people
      and @planner.policy.max_waiting == old @planner.policy.max_waiting
  }
  claim every method except [acknowledge] { @ledger.published == old @ledger.published }
  claim every method except [drain] { @planner.policy.deadline == old @planner.policy.deadline }

type Phase = reading | stopping | drained

pub data Progress { received: Size, published: Size, withheld: Int }

pub fn State.new(policy: Policy) -> State {
  claim result.planner.policy == policy and result.ledger.min_people == policy.min_people

  State { ledger: Ledger.new(policy.min_people), planner: Planner.new(policy) }
}

fn State.admit(edit self) -> Id { @ledger.admit() }

// This is for a report that hasn't been resolved. After that, only the planner may withhold it.
fn State.withhold(edit self, id: Id, reason: Reason) {
  if not @ledger.resolving.has(id) { handled_twice() }
  @ledger.withhold(id, reason)
}

fn State.resolve(edit self, move: Move, arrived: MonotonicTime, now: MonotonicTime) {
  claim before Ledger.resolve(_, entered) { entered == move }

  if not @ledger.resolving.has(move.id) { handled_twice() }
  @ledger.resolve(move)
  @planner.add(move, arrived, now)
  enter_decisions(edit @planner, edit @ledger)
}

fn handled_twice() -> never { panic("each report is handled once, by one task") }

fn State.advance(edit self, now: MonotonicTime) {
  claim never panics

  @planner.advance(now)
  enter_decisions(edit @planner, edit @ledger)
}

fn State.stop_reading(edit self) {
  if @phase is :reading { @phase = :stopping }
  changed.wake_all()
}

// Call it once no more moves will come.
fn State.drain(edit self, now: MonotonicTime) {
  claim never panics

  @planner.drain(now)
  @phase = :drained
  enter_decisions(edit @planner, edit @ledger)
}

fn enter_decisions(edit planner: Planner, edit ledger: Ledger) {
  proved require planner.policy.min_people == ledger.min_people
  proved require every move: Move {
    planner.times_held(move) == Int(ledger.waiting.get(move.id) == move)
  }

  // The ledger accepts every decision.
  claim never panics
  claim planner.decisions.is_empty() and identical(planner.room, old planner.room)
  claim planner.policy == old planner.policy and ledger.min_people == old ledger.min_people
  claim ledger.published == old ledger.published
  claim every id: Id { planner.room.move(id) == ledger.waiting.get(id) }

  spec decided = planner.decided
  decisions = planner.take_decisions()
  for at, decision in decisions {
    invariant ledger.min_people == old ledger.min_people
      and ledger.published == old ledger.published
    invariant every move: Move {
      Int(planner.room.move(move.id) == move) + times_in(decided[at..], move)
        == Int(ledger.waiting.get(move.id) == move)
    }

    spec moves = decided[at]
    prove decision.is_sound(ledger.min_people, moves)
    prove every move: Move {
      times_in(decided[at..], move) == moves.count_of(move) + times_in(decided[at + 1..], move)
    }

    prove every move in moves {
      ledger.waiting.get(move.id) == move and moves.count_of(move) == 1
    }

    proof ids_differ(moves, ledger.waiting)
    match decision {
      :gather(level, ids) => {
        prove moves_of(ledger.waiting, ids) == moves
        ledger.gather(level, ids)
      }
      :withhold(id) => ledger.withhold(id, :no_company)
    }
  }

  changed.wake_all()
}

proof fn ids_differ(moves: [Move], waiting: Map<Id, Move>) {
  require every move in moves { waiting.get(move.id) == move and moves.count_of(move) == 1 }
  claim moves.all_distinct(move => move.id)

  prove every j in 0..moves.size {
    every i in 0..j { moves[i] != moves[j] }
  }
}

fn State.send(edit self, new_id: Text) -> Release? {
  claim if result is some(release) {
    release == (old @ledger).outbox[0].release(release.id) and release.people >= @ledger.min_people
  }

  @ledger.send(new_id)
}

fn State.acknowledge(edit self, id: Text) -> Bool {
  claim before Ledger.acknowledge(_, entered) { entered == id }

  changed.wake_all()
  @ledger.acknowledge(id)
}

fn State.next_due(self) -> MonotonicTime? {
  claim never panics

  @planner.next_due()
}

fn State.is_backed_up(self) -> Bool { @ledger.outbox.size >= max_backlog }

fn State.has_groups(self) -> Bool { not @ledger.outbox.is_empty() }

fn State.is_reading(self) -> Bool { @phase is :reading }

fn State.is_drained(self) -> Bool { @phase is :drained }

fn State.progress(self) -> Progress {
  Progress {
    received: @ledger.received,
    published: @ledger.published,
    withheld: @ledger.withheld.total(),
  }
}

fn State.final_tally(self) -> Tally {
  claim never panics
  claim result == @ledger.final_tally()

  @ledger.final_tally()
}
