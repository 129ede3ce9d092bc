// Takes reports in: one task reads the input, and feeds its reports to the resolvers.
import queue
import tasks
import ./desk { Desk }
import ./helper
import ./input { Input, Next }
import ./phase { Phase }
import ./report { Id, Report }
import ./resolvers { Job }
import ./top

pub data Settings {
  resolver: helper.Settings,
  resolvers: Size,
  time_to_look_up: Duration,
  time_to_stop: Duration,
  leftovers: Leftovers,
}

// What earlier runs have left for this one.
pub data Leftovers { lookups: Map<Id, Report> = Map(), lines_to_skip: Size = 0 }

// Returns once every report that was read is resolved, or `time_to_stop` after the reading is
// stopped. The result says whether the input could be read.
pub fn run(settings: Settings) -> Bool {
  // `run_worker`'s claims about the options need these, since the prover doesn't look this deep.
  claim before helper.Helper.new(given) { given.timeout == settings.resolver.timeout }
  claim before resolvers.resolve(_, _, time_limit) { time_limit == settings.time_to_look_up }

  tasks.cancel_when(
    () => read_and_resolve(settings),
    () => {
      phase.wait_for_stop()
      _ = tasks.sleep(settings.time_to_stop)
    },
  )
}

fn read_and_resolve(settings: Settings) -> Bool {
  // The queue is short, so that input which can't be resolved yet waits in its pipe.
  queue.Queue<Job>.new(1).with_handle(jobs => {
    (was_readable, _) = tasks.all(
      () => {
        was_read = read_reports(settings.leftovers, job => { _ = queue.put(jobs, job) })
        queue.close(jobs)
        was_read
      },
      () => resolvers.run(settings.resolvers, settings.resolver, settings.time_to_look_up, () => {
        if queue.pop(jobs) is :ok(job) { job } else { none }
      }),
    )
    was_readable
  })
}

// Every new, whole line that's taken from the input goes in the ledger, even after a cancel.
fn read_reports(leftovers: Leftovers, enqueue: fn(Job)) -> Bool {
  var from = Input.new(leftovers.lines_to_skip), next = Next.nothing_yet
  if Desk.is_kept() { next = top.read(edit from, leftovers.lookups, enqueue) }
  loop {
    match take next {
      :report(found, line_number) =>
        enqueue(Job { id: Desk.admit(found), report: found, line_number })
      :nothing_yet => {}
      last => return from.finish(last)
    }

    next = from.next(() => read_when_not_backed_up())
  }
}

fn read_when_not_backed_up() -> Stdin.read {
  _ = desk.changed.wait_until(forever, () => not Desk.is_backed_up() or not Phase.is_reading())
  input.read_unless_stopped()
}
