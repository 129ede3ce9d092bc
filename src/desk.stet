// The state that the worker's tasks share. Each method makes a whole change without waiting, and
// enters the planner's decisions in the ledger before it returns.
must only panic explicitly

import tasks
import ./group { Release }
import ./kept { Change, Kept }
import ./ledger { Ledger, moves_of }
import ./planner { Planner, Policy, times_in }
import ./report { Id, Move, Person, Report }
import ./restore
import ./tally { Reason, Tally }
import ./withdrawal

// With this many groups unacknowledged, no more input is read, once its top has ended.
pub const max_backlog = 100

// Woken at each change to the desk or the run's phase that a task may be waiting for.
pub const changed = tasks.Notify.new()

// Woken when a lookup is called off. Every lookup waits for this, so it's apart from `changed`.
pub const lookup_called_off = tasks.Notify.new()

pub shared port Desk = State {
  admit,
  reject,
  withhold,
  cut_short,
  resolve,
  withdraw,
  end_top,
  end_input,
  advance,
  drain,
  send,
  acknowledge,
  take_unsaved,
  has_unsaved,
  is_kept,
  is_called_off,
  next_due,
  is_backed_up,
  has_group_to_send,
  progress,
  final_tally,
}

pub type State {
  ledger: Ledger,
  planner: Planner,
  is_at_top: Bool = false,  // top.stet says when this ends, and what waits for that.
  // The reports that were withdrawn during their lookups, until those end.
  called_off: Set<Id> = Set(),
}
  // The planner and the ledger have the same reports waiting, and the same idea of a crowd.
  claim @planner.decisions.is_empty()
  claim every id: Id { @planner.room.get(id) == @ledger.waiting.get(id) }
  claim @planner.policy.min_people == @ledger.min_people
  // Once the top has ended, no more reports wait than the limit allows.
  claim @is_at_top or @planner.room.size() <= @planner.policy.max_waiting
  // Until then, nothing comes due and no group is sent for the first time. Lookups and the drain
  // only come after it.
  claim every method except [end_top, withhold, cut_short, resolve, drain, withdraw] {
    if old @is_at_top {
      @is_at_top
        and identical(@ledger.waiting, old @ledger.waiting)
        and @ledger.first_unsent() <= (old @ledger).first_unsent()
    }
  }
  claim every method {
    @ledger.min_people == old @ledger.min_people
      and @planner.policy.max_waiting == old @planner.policy.max_waiting
  }
  claim every method except [acknowledge] { @ledger.published == old @ledger.published }
  claim every method except [drain] { @planner.policy.deadline == old @planner.policy.deadline }

pub data Progress { received: Size, published: Size, withheld: Int }

pub fn State.new(policy: Policy) -> State {
  claim result.planner.policy == policy and result.ledger.min_people == policy.min_people

  State { ledger: Ledger.new(policy.min_people), planner: Planner.new(policy) }
}

// Goes on from what's kept, as `Kept.start_run` has just left it. Nothing is decided until
// `end_top`.
pub fn State.resume(policy: Policy, kept: Kept, now: MonotonicTime) -> State {
  claim if succeeds {
    result.planner.policy == policy and result.ledger.min_people == policy.min_people
  }

  claim if succeeds {
    result.ledger.published == kept.published and result.is_at_top
  }

  (ledger, planner) = restore.ledger_and_planner(policy, kept, now)
  State { ledger, planner, is_at_top: true }
}

fn State.admit(edit self, admitted: Report) -> Id { @ledger.admit(admitted) }

// Receives a line that holds no report.
fn State.reject(edit self, reason: Reason) { @ledger.reject(reason) }

// This is for a report that hasn't been resolved. After that, only the planner or a withdrawal may
// withhold it.
fn State.withhold(edit self, id: Id, reason: Reason) {
  if @called_off.swap_remove(id) { return }
  if not @ledger.resolving.has(id) { handled_twice() }
  @ledger.withhold(id, reason)
}

// A stop has interrupted this report's lookup. If reports are kept, the next run starts it again.
fn State.cut_short(edit self, id: Id) {
  if @called_off.swap_remove(id) { return }
  if not @ledger.resolving.has(id) { handled_twice() }
  if not @is_kept() { @ledger.withhold(id, :stopped) }
}

fn State.resolve(edit self, move: Move, now: MonotonicTime) {
  claim before Ledger.resolve(_, entered) { entered == move }

  if @called_off.swap_remove(move.id) { return }
  if not @ledger.resolving.has(move.id) { handled_twice() }
  @ledger.resolve(move)
  @planner.add(move, now)
  enter_decisions(edit @planner, edit @ledger)
}

fn handled_twice() -> never { panic("each report is handled once, by one task") }

// Takes back each of the person's reports that hasn't been sent or withheld, and returns how many.
fn State.withdraw(edit self, person: Person, now: MonotonicTime) -> Int {
  claim @ledger.is_clear_of(person)
  claim result == @ledger.withheld.withdrawn - old @ledger.withheld.withdrawn
  claim @ledger.received == old @ledger.received
    and @ledger.withdrawals == old @ledger.withdrawals + 1

  // At the top, it decides nothing about the others, whose own withdrawals may be next.
  claim if old @is_at_top { @is_at_top and Planner.wait_again never called }

  // Nobody else's report is withdrawn. The planner's decisions withdraw none.
  claim never uses Ledger.withhold except [withdrawal.take_back, enter_decisions]
  claim never uses Ledger.withdraw_from_group except [withdrawal.take_back]
  claim before withdrawal.take_back(_, _, whose) { whose == person }

  earlier = @ledger.withheld.withdrawn
  withdrawal.LooseEnds { lookups, ungrouped } =
    withdrawal.take_back(edit @planner, edit @ledger, person)
  @called_off.extend(lookups)
  if not lookups.is_empty() { lookup_called_off.wake_all() }
  if @is_at_top { @planner.put_all_back(ungrouped) } else { @planner.wait_again(ungrouped, now) }

  enter_decisions(edit @planner, edit @ledger)
  @ledger.withheld.withdrawn - earlier
}

// Does all that has come due under this run's limits, and lets groups go out.
fn State.end_top(edit self, now: MonotonicTime) {
  claim not @is_at_top

  @is_at_top = false
  @planner.catch_up(now)
  enter_decisions(edit @planner, edit @ledger)
}

// Call this once the input's last line has been received.
fn State.end_input(edit self) { @ledger.end_input() }

fn State.advance(edit self, now: MonotonicTime) {
  claim never panics

  if @is_at_top { return }
  @planner.advance(now)
  enter_decisions(edit @planner, edit @ledger)
}

// Call this once no more moves will come.
fn State.drain(edit self, now: MonotonicTime) {
  claim never panics

  @planner.drain(now)
  enter_decisions(edit @planner, edit @ledger)
}

fn enter_decisions(edit planner: Planner, edit ledger: Ledger) {
  proved require planner.policy.min_people == ledger.min_people
  proved require every move: Move {
    planner.times_held(move) == Int(ledger.waiting.get(move.id) == move)
  }

  // The ledger accepts every decision.
  claim never panics
  claim planner.decisions.is_empty() and identical(planner.room, old planner.room)
  claim planner.policy == old planner.policy and ledger.min_people == old ledger.min_people
  claim ledger.published == old ledger.published
  claim ledger.withheld.withdrawn == old ledger.withheld.withdrawn
  claim every person: Person {
    if (old ledger).is_clear_of(person) { ledger.is_clear_of(person) }
  }

  claim every id: Id { planner.room.get(id) == ledger.waiting.get(id) }

  spec decided = planner.decided
  decisions = planner.take_decisions()
  for at, decision in decisions {
    invariant ledger.min_people == old ledger.min_people
      and ledger.published == old ledger.published
      and ledger.withheld.withdrawn == old ledger.withheld.withdrawn
    invariant every person: Person {
      if (old ledger).is_clear_of(person) { ledger.is_clear_of(person) }
    }

    invariant every move: Move {
      Int(planner.room.get(move.id) == move) + times_in(decided[at..], move)
        == Int(ledger.waiting.get(move.id) == move)
    }

    spec moves = decided[at]
    prove decision.is_sound(ledger.min_people, moves)
    prove every move: Move {
      times_in(decided[at..], move) == moves.count_of(move) + times_in(decided[at + 1..], move)
    }

    prove every move in moves {
      ledger.waiting.get(move.id) == move and moves.count_of(move) == 1
    }

    proof ids_differ(moves, ledger.waiting)
    match decision {
      :gather(level, ids) => {
        prove moves_of(ledger.waiting, ids) == moves
        ledger.gather(level, ids)
      }
      :withhold(id) => ledger.withhold(id, :no_company)
    }
  }

  changed.wake_all()
}

proof fn ids_differ(moves: [Move], waiting: Map<Id, Move>) {
  require every move in moves { waiting.get(move.id) == move and moves.count_of(move) == 1 }
  claim moves.all_distinct(move => move.id)

  prove every j in 0..moves.size {
    every i in 0..j { moves[i] != moves[j] }
  }
}

fn State.send(edit self, new_id: Text) -> Release? {
  claim if result is some(release) {
    release == (old @ledger).outbox[0].release(release.id) and release.people >= @ledger.min_people
  }

  if not @has_group_to_send() { return none }
  @ledger.send(new_id)
}

fn State.acknowledge(edit self, id: Text) -> Bool {
  claim before Ledger.acknowledge(_, entered) { entered == id }

  changed.wake_all()
  @ledger.acknowledge(id)
}

fn State.take_unsaved(edit self) -> List<Change> { @ledger.take_unsaved() }

fn State.has_unsaved(self) -> Bool { @ledger.diary.has_unsaved() }

fn State.is_kept(self) -> Bool { @ledger.diary.is_kept }

fn State.is_called_off(self, id: Id) -> Bool { @called_off.has(id) }

fn State.next_due(self) -> MonotonicTime? {
  claim never panics

  if @is_at_top { none } else { @planner.next_due() }
}

fn State.is_backed_up(self) -> Bool { @ledger.outbox.size >= max_backlog }

// At the top, only a group that an earlier run sent may go out.
fn State.has_group_to_send(self) -> Bool {
  if @is_at_top { @ledger.first_unsent() > 0 } else { not @ledger.outbox.is_empty() }
}

fn State.progress(self) -> Progress {
  Progress {
    received: @ledger.received,
    published: @ledger.published,
    withheld: @ledger.withheld.total(),
  }
}

fn State.final_tally(self) -> Tally {
  claim never panics
  claim result == @ledger.final_tally(@is_kept())

  @ledger.final_tally(@is_kept())
}
