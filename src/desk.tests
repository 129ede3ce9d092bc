import random
import ./kept { Resolved, Time, Update }
import ./refusal { Refusal }
import ./report { Age, Person }
import ./tally { Counts }

const start = MonotonicTime.distant_past() + 1000h

fn report_of(person: Person, age: Age = 30) -> Report {
  Report { person, age, origin: "a {person}", destination: "b" }
}

fn move_of(id: Id, report: Report, now: MonotonicTime) -> Move {
  Resolved { id, report, origin: ["C"], destination: ["M"], arrived: 0s }.move(now)
}

fn State.arrive(edit self, report: Report, now: MonotonicTime = start) {
  @resolve(move_of(@admit(report), report, now), now)
}

test "the desk is backed up just while 100 groups are unacknowledged" {
  var state = State.new(Policy { min_people: 2, deadline: 1m, max_waiting: 10 })
  for person in 0..200 {
    expect not state.is_backed_up()
    state.arrive(report_of(person))
  }

  expect state.is_backed_up()
  expect state.send("a") is not none and state.is_backed_up()
  expect state.acknowledge("a") and not state.is_backed_up()
}

const policy = Policy { min_people: 2, deadline: 80s, max_waiting: 6 }

// The desk of a run on a folder, past the top of its input.
fn running(limits: Policy, kept: Kept, now: MonotonicTime) -> State {
  var state = State.resume(limits, kept, now)
  state.end_top(now)
  state
}

// Saves the desk's changes, and returns the desk of a run that starts at that moment.
fn State.next_run(edit self, edit kept: Kept, now: MonotonicTime) -> State {
  elapsed = now - @ledger.diary.started
  kept.update(Update { saved_at: Time { elapsed, date: Moment.epoch() }, changes: @take_unsaved() })
  kept.start_run(Moment.epoch(), batch: none)
  running(policy, kept, now)
}

test "a group's id is among the changes to save, as soon as it's named" {
  var state = running(policy, Kept.new(2, Moment.epoch()), start)
  for person in 0..2 { state.arrive(report_of(person)) }
  _ = state.take_unsaved()
  _ = state.send("a")
  expect state.take_unsaved() == [:send("a")] and not state.has_unsaved()
}

test "a kept group that isn't a crowd is refused" {
  var kept = Kept.new(2, Moment.epoch()), state = running(policy, kept, start)
  for person in 0..2 { state.arrive(report_of(person)) }
  _ = state.next_run(edit kept, start)
  kept.outbox[0].members[1].report = each(
    Report { ..report_of(1), person: 0 },
    Report { ..report_of(0), person: 1 },
    report_of(1, age: 90),
  )
  expect State.resume(policy, kept, start) fails Refusal.damaged
}

test "a desk that's stopped and resumed at any time does the same as one that isn't" (seed: u32) {
  var rng = random.new(seed), now = start, kept = Kept.new(2, Moment.epoch())
  var steady = State.new(policy), resumed = running(policy, kept, now)
  for step in 0..70 {
    match rng.below(9) {
      0..=2 => {
        report = Report { ..report_of(rng.below(4), rng.between(20, 90)), person: rng.below(5) }
        steady.arrive(report, now)
        resumed.arrive(report, now)
      }
      3 => {
        steady.reject(:invalid)
        resumed.reject(:invalid)
      }
      4 => {
        now += 5s * rng.below(8)
        steady.advance(now)
        resumed.advance(now)
      }
      5 => {
        release = steady.send("{step}")
        expect resumed.send("{step}") == release
        if release is some(sent) and rng.chance(0.5) {
          expect steady.acknowledge(sent.id) and resumed.acknowledge(sent.id)
        }
      }
      6 => {
        person = rng.below(5)
        expect resumed.withdraw(person, now) == steady.withdraw(person, now)
      }
      else => resumed = resumed.next_run(edit kept, now)
    }

    expect resumed.final_tally() == steady.ledger.final_tally(is_kept: true)
  }
}

test "however a withdrawn report's lookup ends, the report stays withdrawn" {
  var state = State.new(policy)
  state.arrive(report_of(2))
  id = state.admit(report_of(1))
  expect state.withdraw(1, start) == 1 and state.withdraw(1, start) == 0
  match each("found", "failed", "stopped") {
    "found" => state.resolve(move_of(id, report_of(1), start), start)
    "failed" => state.withhold(id, :lookup_failed)
    else => state.cut_short(id)
  }

  expect not state.has_group_to_send() and state.called_off.is_empty()
  expect state.ledger.withheld == Counts { withdrawn: 1 }
}

test "a withdrawal is too late for a group that has been sent, but not for the one behind it" {
  var state = State.new(policy)
  for person in [1, 2, 1, 3] { state.arrive(report_of(person)) }
  sent = state.send("a")
  expect state.withdraw(1, start) == 1 and state.send("b") == sent
  expect state.acknowledge("a") and not state.has_group_to_send()
  expect state.ledger.waiting.values().map(move => move.person) == [3]
}

test "the rest of a broken group keep their deadlines, through any number of runs" {
  var kept = Kept.new(2, Moment.epoch()), state = running(policy, kept, start)
  state.arrive(report_of(9, age: 90))
  for person in 0..2 { state.arrive(report_of(person), start + 5s) }
  for run in 0..each(0..3) { state = state.next_run(edit kept, start + 10s * (run + 1)) }
  expect state.withdraw(9, start + 30s) == 1 and state.withdraw(0, start + 30s) == 1
  state.advance(start + 84s)
  expect state.ledger.waiting.size == 1
  state.advance(start + 85s)
  expect state.ledger.withheld == Counts { no_company: 1, withdrawn: 2 }
}

// The person's reports that are resolving, waiting or in a group that hasn't been sent.
fn State.open_ids(self, person: Person, owners: [Person], is_sent: Bool) -> List<Id> {
  var ids = @ledger.resolving.keys() + @ledger.waiting.keys()
  for at, group in @ledger.outbox {
    if at > 0 or not is_sent { ids.extend(group.members.map(move => move.id)) }
  }

  ids.filter(id => owners[id] == person)
}

// This follows each report by its id, and knows nothing of how groups are chosen.
test "a withdrawal takes just that person's unsent reports, and none of them is ever sent" (
  seed: u32,
) {
  var rng = random.new(seed), now = start, is_sent = false
  limits = Policy { ..policy, min_people: rng.between(2, 3) }
  var kept = Kept.new(limits.min_people, Moment.epoch()), state = running(limits, kept, now)
  var owners = List<Person>(), lookups = List<Move>(), withdrawn = Set<Id>()
  for _ in 0..150 {
    match rng.below(12) {
      0..=3 => {
        report = Report { ..report_of(rng.below(5), rng.between(20, 45)), person: rng.below(6) }
        owners.push(report.person)
        lookups.push(move_of(state.admit(report), report, now))
      }
      4..=7 => if not lookups.is_empty() {
        state.resolve(lookups.remove(rng.below(lookups.size)), now)
      }
      8 | 9 => {
        person = rng.below(6)
        ids = state.open_ids(person, owners, is_sent)
        expect state.withdraw(person, now) == ids.size
        expect state.open_ids(person, owners, is_sent) == []
        withdrawn.extend(ids)
      }
      10 => {
        now += 5s * rng.below(6)
        state.advance(now)
      }
      else => if state.send("a") is not none {
        expect not state.ledger.outbox[0].members.any(move => withdrawn.has(move.id))
        is_sent = rng.chance(0.5) or not state.acknowledge("a")
      }
    }

    expect state.ledger.withheld.withdrawn == withdrawn.size
    expect state.ledger.waiting.size <= limits.max_waiting
    expect state.ledger.waiting.all((_, move) => now - move.arrived < limits.deadline)
  }

  // What's saved agrees with the desk.
  kept.update(Update { saved_at: kept.saved_at, changes: state.take_unsaved() })
  expect kept.withheld == state.ledger.withheld
  expect Set.of(kept.waiting.keys()) == Set.of(state.ledger.waiting.keys())
  expect kept.outbox.map(formed => formed.members.map(member => member.id))
    == state.ledger.outbox.map(group => group.members.map(move => move.id))
}
