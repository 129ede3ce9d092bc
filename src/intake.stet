// Takes reports in: one task reads the input, and feeds its reports to the resolvers.
import queue
import tasks
import ./desk { Desk }
import ./helper
import ./input { Input, Next }
import ./phase { Phase }
import ./report { Id, Report }
import ./resolvers { Job }
import ./top

pub data Settings {
  resolver: helper.Settings,
  resolvers: Size,
  patience: Duration,
  time_to_stop: Duration,
}

// What earlier runs have left for this one.
pub data Leftovers { lookups: Map<Id, Report> = Map(), lines_to_skip: Size = 0 }

// Returns once every report that was read is resolved, or `time_to_stop` after the reading is
// stopped. The result says whether the input could be read.
pub fn run(settings: Settings, deadline: Duration, leftovers: Leftovers = Leftovers {}) -> Bool {
  tasks.cancel_when(
    () => read_and_resolve(settings, deadline, leftovers),
    () => {
      phase.wait_for_stop()
      _ = tasks.sleep(settings.time_to_stop)
    },
  )
}

fn read_and_resolve(settings: Settings, deadline: Duration, leftovers: Leftovers) -> Bool {
  time_limit = min(settings.patience, deadline)

  // The queue is short, so that input which can't be resolved yet waits in its pipe.
  queue.Queue<Job>.new(1).with_handle(jobs => {
    (was_readable, _) = tasks.all(
      () => {
        was_read = read_reports(leftovers, job => { _ = queue.put(jobs, job) })
        queue.close(jobs)
        was_read
      },
      () => resolvers.run(settings.resolvers, settings.resolver, time_limit, () => {
        if queue.pop(jobs) is :ok(job) { job } else { none }
      }),
    )
    was_readable
  })
}

// Every new, whole line that's taken from the input goes in the ledger, even after a cancel.
fn read_reports(leftovers: Leftovers, enqueue: fn(Job)) -> Bool {
  var from = Input.new(leftovers.lines_to_skip), next = Next.nothing_yet
  if Desk.is_kept() { next = top.read(edit from, leftovers.lookups, enqueue) }
  loop {
    match take next {
      :report(found, line_number) =>
        enqueue(Job { id: Desk.admit(found), report: found, line_number })
      :nothing_yet => {}
      last => return from.finish(last)
    }

    next = from.next(() => read_when_not_backed_up())
  }
}

fn read_when_not_backed_up() -> Stdin.read {
  _ = desk.changed.wait_until(forever, () => not Desk.is_backed_up() or not Phase.is_reading())
  input.read_unless_stopped()
}
