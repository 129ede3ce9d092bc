// A run on a folder starts at the top of its input. There it leaves what's kept as it is, so that
// withdrawals can still take it back. These wait for the top to end:
// - all that has come due under the run's limits, and new company for the rest of a broken group
// - each group that no earlier run has sent
// - the lookups that earlier runs left, since one could fail and withhold its report.
// The desk holds back the first two until `Desk.end_top`, which only `read` calls.
import tasks
import ./desk { Desk }
import ./input { Input, Next }
import ./phase { Phase }
import ./report { Id, Report }
import ./resolvers { Job }

// The run waits this long for the top, in all.
const longest_wait = 1s

// Acts on the lines at the top, and lets go of what waits for its end. Returns what came after it.
pub fn read(edit from: Input, kept_lookups: Map<Id, Report>, enqueue: fn(Job)) -> Next {
  var time_left = longest_wait
  next = from.next(() => read_within(edit time_left))
  if ends_top(next) {
    Desk.end_top(Clock.monotonic())
    for id, unresolved in kept_lookups { enqueue(Job { id, report: unresolved }) }
  }

  next
}

table ends_top(next: Next) -> Bool {
  :report(_, _)   => true
  :nothing_yet    => true  // Its time is up.
  :end            => true
  :interrupted(_) => false  // The unread rest of it may hold withdrawals.
}

// Returns none once the time is up. It reads however long the backlog is, since that can't shrink
// until the top ends.
fn read_within(edit time_left: Duration) -> Stdin.read? {
  // If the other tasks had their turn during the read, their work would count as waiting.
  _ = tasks.sleep(0s)
  asked_at = Clock.monotonic()
  answer = tasks.limit_waits(time_left, input.read_unless_stopped)
  time_left = max(time_left - (Clock.monotonic() - asked_at), 0s)
  is_stopped = not Phase.is_reading() or tasks.is_canceled()
  if answer is :timed_out | :canceled and not is_stopped { none } else { answer }
}
