import random
import ./kept { Resolved, Time, Update }
import ./report { Age, Person }

const start = MonotonicTime.distant_past() + 1000h

fn report_of(person: Person, age: Age = 30) -> Report {
  Report { person, age, origin: "a {person}", destination: "b" }
}

fn move_of(id: Id, report: Report, now: MonotonicTime) -> Move {
  Resolved { id, report, origin: ["C"], destination: ["M"], arrived: 0s }.move(now)
}

fn State.arrive(edit self, report: Report, now: MonotonicTime = start) {
  @resolve(move_of(@admit(report), report, now), now)
}

test "the desk is backed up just while 100 groups are unacknowledged" {
  var state = State.new(Policy { min_people: 2, deadline: 1m, max_waiting: 10 })
  for person in 0..200 {
    expect not state.is_backed_up()
    state.arrive(report_of(person))
  }

  expect state.is_backed_up()
  expect state.send("a") is not none and state.is_backed_up()
  expect state.acknowledge("a") and not state.is_backed_up()
}

const policy = Policy { min_people: 2, deadline: 80s, max_waiting: 6 }

// Saves the desk's changes, and returns the desk of a run that starts at that moment.
fn State.next_run(edit self, edit kept: Kept, now: MonotonicTime) -> State {
  elapsed = now - (@diary?.started else panic("it's kept"))
  kept.update(Update { saved_at: Time { elapsed, date: Moment.epoch() }, changes: @take_unsaved() })
  kept.start_run(Moment.epoch())
  State.resume(policy, kept, now)
}

test "a group may go out only once a save that began after it was named has ended" {
  var state = State.resume(policy, Kept.new(2, Moment.epoch()), start)
  for person in 0..2 { state.arrive(report_of(person)) }
  _ = state.take_unsaved()
  _ = state.send("a")
  state.mark_saved()
  expect not state.is_send_saved()
  expect state.take_unsaved() == [:send("a")] and not state.is_send_saved()
  state.mark_saved()
  expect state.is_send_saved() and not state.has_unsaved()
}

test "a kept group that isn't a crowd is refused" {
  var kept = Kept.new(2, Moment.epoch()), state = State.resume(policy, kept, start)
  for person in 0..2 { state.arrive(report_of(person)) }
  _ = state.next_run(edit kept, start)
  kept.outbox[0].members[1].report = each(
    Report { ..report_of(1), person: 0 },
    Report { ..report_of(0), person: 1 },
    report_of(1, age: 90),
  )
  expect State.resume(policy, kept, start) fails Misfit {}
}

test "a desk that's stopped and resumed at any time does the same as one that isn't" (seed: u32) {
  var rng = random.new(seed), now = start, kept = Kept.new(2, Moment.epoch())
  var steady = State.new(policy), resumed = State.resume(policy, kept, now)
  for step in 0..60 {
    match rng.below(8) {
      0..=2 => {
        report = Report { ..report_of(rng.below(4), rng.between(20, 90)), person: rng.below(5) }
        steady.arrive(report, now)
        resumed.arrive(report, now)
      }
      3 => {
        steady.reject(:invalid)
        resumed.reject(:invalid)
      }
      4 => {
        now += 5s * rng.below(8)
        steady.advance(now)
        resumed.advance(now)
      }
      5 => {
        release = steady.send("{step}")
        expect resumed.send("{step}") == release
        if release is some(sent) and rng.chance(0.5) {
          expect steady.acknowledge(sent.id) and resumed.acknowledge(sent.id)
        }
      }
      else => resumed = resumed.next_run(edit kept, now)
    }

    expect resumed.final_tally() == steady.ledger.final_tally(is_kept: true)
  }
}
