// The state that the worker's tasks share. Each method makes a whole change without waiting, and
// enters the planner's decisions in the ledger before it returns.
import tasks
import ./group { Release }
import ./ledger { Ledger, Reason, Tally }
import ./planner { Planner, Policy }
import ./report { Id, Move }

// With this many groups unacknowledged, no more input is read.
pub const max_backlog = 100

// Woken at each change that a task may be waiting for.
pub const changed = tasks.Notify.new()

pub shared port Desk = State {
  admit,
  withhold,
  resolve,
  advance,
  stop_reading,
  drain,
  send,
  acknowledge,
  next_due,
  is_backed_up,
  has_groups,
  is_reading,
  is_drained,
  progress,
  final_tally,
}

pub type State { ledger: Ledger, planner: Planner, phase: Phase = :reading }

type Phase = reading | stopping | drained

pub data Progress { received: Size, published: Size, withheld: Int }

pub fn State.new(policy: Policy) -> State {
  State { ledger: Ledger.new(policy.min_people), planner: Planner.new(policy) }
}

fn State.admit(edit self) -> Id { @ledger.admit() }

// This is for a report that hasn't been resolved. After that, only the planner may withhold it.
fn State.withhold(edit self, id: Id, reason: Reason) {
  require @ledger.resolving.has(id)

  @ledger.withhold(id, reason)
}

fn State.resolve(edit self, move: Move, arrived: MonotonicTime, now: MonotonicTime) {
  @ledger.resolve(move)
  @planner.add(move, arrived, now)
  @enter_decisions()
}

fn State.advance(edit self, now: MonotonicTime) {
  @planner.advance(now)
  @enter_decisions()
}

fn State.stop_reading(edit self) {
  if @phase is :reading { @phase = :stopping }
  changed.wake_all()
}

// Call it once no more moves will come.
fn State.drain(edit self, now: MonotonicTime) {
  @planner.drain(now)
  @phase = :drained
  @enter_decisions()
}

fn State.enter_decisions(edit self) {
  for decision in @planner.take_decisions() {
    match decision {
      :gather(level, ids) => @ledger.gather(level, ids)
      :withhold(id) => @ledger.withhold(id, :no_company)
    }
  }

  changed.wake_all()
}

fn State.send(edit self, new_id: Text) -> Release? { @ledger.send(new_id) }

fn State.acknowledge(edit self, id: Text) -> Bool {
  changed.wake_all()
  @ledger.acknowledge(id)
}

fn State.next_due(self) -> MonotonicTime? { @planner.next_due() }

fn State.is_backed_up(self) -> Bool { @ledger.outbox.size >= max_backlog }

fn State.has_groups(self) -> Bool { not @ledger.outbox.is_empty() }

fn State.is_reading(self) -> Bool { @phase is :reading }

fn State.is_drained(self) -> Bool { @phase is :drained }

fn State.progress(self) -> Progress {
  Progress {
    received: @ledger.received,
    published: @ledger.published,
    withheld: @ledger.withheld.total(),
  }
}

fn State.final_tally(self) -> Tally { @ledger.final_tally() }
