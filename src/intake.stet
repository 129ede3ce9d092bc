// Reads reports and withdrawals, and has several resolvers look up their addresses at once.
import queue
import streams
import system
import tasks
import ./desk { Desk }
import ./helper
import ./phase { Phase }
import ./report { Id, Report }
import ./resolvers { Job }
import ./saves { Receipt }

pub data Settings {
  resolver: helper.Settings,
  resolvers: Size,
  patience: Duration,
  time_to_stop: Duration,
}

// What earlier runs have left for this one.
pub data Leftovers { lookups: Map<Id, Report> = Map(), lines_to_skip: Size = 0 }

const chunk_bytes = 4096

// Ctrl-C also ends the program that writes the input, and that may be noticed this much earlier.
const signal_lag = 100ms

// The top of the input ends once the run has waited this long for it, in all.
const longest_wait_at_top = 1s

// Returns once every report that was read is resolved, or `time_to_stop` after the reading is
// stopped. The result says whether the input could be read.
pub fn run(settings: Settings, deadline: Duration, leftovers: Leftovers = Leftovers {}) -> Bool {
  tasks.cancel_when(
    () => read_and_resolve(settings, deadline, leftovers),
    () => {
      phase.wait_for_stop()
      _ = tasks.sleep(settings.time_to_stop)
    },
  )
}

fn read_and_resolve(settings: Settings, deadline: Duration, leftovers: Leftovers) -> Bool {
  time_limit = min(settings.patience, deadline)

  // The queue is short, so that input which can't be resolved yet waits in its pipe.
  queue.Queue<Job>.new(1).with_handle(jobs => {
    (was_readable, _) = tasks.all(
      () => {
        was_read = read_reports(leftovers, job => { _ = queue.put(jobs, job) })
        queue.close(jobs)
        was_read
      },
      () => resolvers.run(settings.resolvers, settings.resolver, time_limit, () => {
        if queue.pop(jobs) is :ok(job) { job } else { none }
      }),
    )
    was_readable
  })
}

// Every new, whole line that's taken from the input goes in the ledger, even after a cancel.
fn read_reports(leftovers: Leftovers, enqueue: fn(Job)) -> Bool {
  var skipper = Skipper { left: leftovers.lines_to_skip }, top = Top { lookups: leftovers.lookups }
  var lines = streams.LineReader.new(system.no_limit)
  var read = read_chunk(edit top, enqueue)
  while read is :ok(chunk) {
    var bytes = copy chunk
    while next_line(edit lines, edit bytes, ended: false) {
      admit(lines.line(), lines.number, edit skipper, top, enqueue)
    }

    read = read_chunk(edit top, enqueue)
  }

  // The last line may have no line ending, or a stop may have cut it in two.
  var nothing = List<u8>()
  if next_line(edit lines, edit nothing, ended: true) {
    if read is :closed {
      admit(lines.line(), lines.number, edit skipper, top, enqueue)
    } else if not is_blank(lines.line()) and not Desk.is_kept() {
      Desk.reject(:stopped)
    }
  }

  // A stop or a failed read doesn't end the top, since the rest of it may hold withdrawals.
  if read is :closed {
    Desk.end_input()
    top.end(enqueue)
  }

  if skipper.left > 0 { skipper.log() }
  if read is :failed(cause) { Log.line("moves: the input can't be read: {cause}") }
  read is not :failed(_) | :malformed
}

fn next_line(edit lines: streams.LineReader, edit bytes: List<u8>, ended: Bool) -> Bool {
  lines.next_from_buffer(edit bytes, ended) catch _ { panic("lines have no limit") }
}

fn read_chunk(edit top: Top, enqueue: fn(Job)) -> Stdin.read {
  read = top.read() else {
    top.end(enqueue)
    _ = desk.changed.wait_until(forever, () => not Desk.is_backed_up() or not Phase.is_reading())
    read_unless_stopped()
  }

  // If a signal passed for the end of the input, it would drain, or use up a half-written line.
  if read is :closed and Desk.is_kept() {
    if desk.changed.wait_until(signal_lag, () => not Phase.is_reading()) { return :canceled }
  }

  read
}

fn read_unless_stopped() -> Stdin.read {
  if not Phase.is_reading() { return :canceled }
  tasks.cancel_when(() => Stdin.read(chunk_bytes), phase.wait_for_stop)
}

// The input up to its first new report. The lookups that earlier runs left wait for its end, since
// one could withhold its report before the withdrawal is read.
type Top { lookups: Map<Id, Report>, time_left: Duration = longest_wait_at_top }

// Returns none if the top has ended or its time is up. It reads however long the backlog is, since
// that can't shrink until then.
fn Top.read(edit self) -> Stdin.read? {
  if not Desk.is_at_top() { return none }

  // If the other tasks had their turn during the read, their work would count as waiting.
  _ = tasks.sleep(0s)
  asked_at = Clock.monotonic()
  read = tasks.limit_waits(@time_left, read_unless_stopped)
  @time_left = max(@time_left - (Clock.monotonic() - asked_at), 0s)
  is_stopped = not Phase.is_reading() or tasks.is_canceled()
  if read is :timed_out | :canceled and not is_stopped { none } else { read }
}

fn Top.end(self, enqueue: fn(Job)) {
  if not Desk.is_at_top() { return }
  Desk.end_top(Clock.monotonic())
  for id, unresolved in @lookups { enqueue(Job { id, report: unresolved }) }
}

fn is_blank(line: [u8]) -> Bool { line.trim().is_empty() }

// Passes over the lines that earlier runs received.
type Skipper { left: Size, skipped: Size = 0 }

fn Skipper.skips_line(edit self) -> Bool {
  if @left == 0 { return false }
  @left -= 1
  @skipped += 1
  if @left == 0 { @log() }
  true
}

fn Skipper.log(self) {
  Log.line("moves: skipped {@skipped} of the batch's lines, which an earlier run received")
}

fn admit(line: [u8], line_number: Int, edit skipper: Skipper, top: Top, enqueue: fn(Job)) {
  if is_blank(line) or skipper.skips_line() { return }
  parsed = report.parse_line(line) catch e {
    Log.line("moves: line {line_number} is withheld: {e}")
    return Desk.reject(:invalid)
  }

  match parsed {
    :report(admitted) => {
      top.end(enqueue)
      enqueue(Job { id: Desk.admit(admitted), report: admitted, line_number })
    }
    :withdrawal(person) => {
      count = Desk.withdraw(person, Clock.monotonic())
      saves.log_once_saved(Receipt { line_number, count })
    }
  }
}
