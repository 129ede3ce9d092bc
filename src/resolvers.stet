// Has several resolvers look up addresses at once, and tells the desk how each lookup ends.
import json
import tasks
import ./desk { Desk }
import ./helper { Helper }
import ./lookup { Answer, Question }
import ./report { Area, Household, Id, Move, Report }

// A report that an earlier run left has no line number.
pub data Job { id: Id, report: Report, line_number: Int? = none }

fn Job.name(self) -> LogLine {
  if @line_number is some(number) { "line {number}" } else { "a kept report" }
}

// A withdrawn report's lookup gets this long, since giving it up means restarting its resolver.
const time_to_finish_lookup = 1s

// Returns once there are no more jobs. Each lookup gets `time_limit`.
pub fn run(count: Size, settings: helper.Settings, time_limit: Duration, next_job: fn() -> Job?) {
  tasks.each_index(count, _ => {
    var resolver = Helper.new(settings)
    while next_job() is some(job) { resolve(edit resolver, job, time_limit) }
    resolver.finish()
  })
}

fn resolve(edit resolver: Helper, job: Job, time_limit: Duration) {
  // The report is either resolved, withheld or cut short, once.
  claim Desk.resolve.calls.size + Desk.withhold.calls.size + Desk.cut_short.calls.size == 1
  claim before Desk.withhold(id, _) { id == job.id }
  claim before Desk.cut_short(id) { id == job.id }

  // A move has its own report's person, household and age, and known areas for both of its own
  // addresses.
  claim before Desk.resolve(move, _) {
    move.id == job.id
      and move.person == job.report.person
      and move.household == Household(job.report.origin, job.report.destination)
      and move.age == job.report.age
      and was_found(job.report.origin, move.origin)
      and was_found(job.report.destination, move.destination)
  }

  Report { person, age, origin, destination } = job.report

  // The report's time starts here, so that a stuck lookup can't use up that of the ones behind it.
  arrived = Clock.monotonic()
  areas = tasks.cancel_when(
    () => tasks.limit_waits(time_limit, () => look_up_both(edit resolver, origin, destination)),
    () => wait_for_withdrawal(job.id),
  )

  // If the report was withdrawn, the desk ignores what it's told here.
  match areas {
    none if tasks.is_canceled() => Desk.cut_short(job.id)
    none => {
      is_withdrawn = Desk.is_called_off(job.id)
      Desk.withhold(job.id, :lookup_failed)
      if not is_withdrawn {
        Log.line("moves: {job.name()} is withheld: its lookup failed")
      }
    }
    some((from, to)) if from.is_empty() or to.is_empty() => Desk.withhold(job.id, :unknown_address)
    some((from, to)) => {
      household = Household(origin, destination)
      move = Move { id: job.id, person, household, age, origin: from, destination: to, arrived }
      Desk.resolve(move, Clock.monotonic())
    }
  }
}

// Returns when the lookup should be given up, which is at once if it hasn't begun.
fn wait_for_withdrawal(id: Id) {
  if Desk.is_called_off(id) { return }
  if desk.lookup_called_off.wait_until(forever, () => Desk.is_called_off(id)) {
    _ = tasks.sleep(time_to_finish_lookup)
  }
}

// The resolver has answered that the address is known, and is in this area.
spec fn was_found(address: Str, area: Area) -> Bool {
  not area.is_empty() and any json.try_decode<Answer>(_) returned some(answer) {
    answer.address == address and answer.areas == area
  }
}

fn look_up_both(edit resolver: Helper, origin: Str, destination: Str) -> (Area, Area)? {
  (try look_up(edit resolver, origin), try look_up(edit resolver, destination))
}

fn look_up(edit resolver: Helper, address: Str) -> Area? {
  resolver.ask(json.encode(Question { address }), line => {
    answer = try json.try_decode<Answer>(try line.utf8())
    if answer.address == address { answer.areas } else { none }
  })
}
