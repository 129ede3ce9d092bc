// Reads standard input a line at a time. It acts on withdrawals and bad lines itself, and hands
// over each new report.
import streams
import system
import tasks
import ./batch { Skipper }
import ./desk { Desk }
import ./phase { Phase }
import ./report { Report }
import ./saves { Receipt }

const chunk_bytes = 4096

// Ctrl-C also ends the program that writes the input, and that may be noticed this much earlier.
const signal_lag = 100ms

pub type Input {
  skipper: Skipper,
  lines: streams.LineReader = streams.LineReader.new(system.no_limit),
  chunk: List<u8> = [],  // What's left of the latest read.
  is_closed: Bool = false,
}

pub type Next =
  | report(Report, line_number: Int)  // The caller has to admit it.
  | nothing_yet
  | end
  | interrupted(Stdin.read)  // The run was stopped, or the read failed.

pub fn Input.new(lines_to_skip: Size) -> Input { Input { skipper: Skipper.new(lines_to_skip) } }

// Receives the lines up to the next new report. `read` gives more input, or none if there's nothing
// yet. Don't call this again after `end` or `interrupted`.
pub fn Input.next(edit self, read: fn() -> Stdin.read?) -> Next {
  loop {
    // Once the input is closed, its last line needs no line ending.
    while @move_to_line(is_last: @is_closed) {
      if @receive_line() is some(found) { return :report(found, @lines.number) }
    }

    if @is_closed {
      Desk.end_input()
      return :end
    }

    match take (read() else return :nothing_yet) {
      :ok(chunk) => @chunk = chunk
      :closed if is_signal_behind() => return @interrupt(:canceled)
      :closed => @is_closed = true
      other => return @interrupt(other)
    }
  }
}

// This takes the last answer of `next`, and returns whether the input could be read.
pub fn Input.finish(self, last: Next) -> Bool {
  @skipper.finish()
  :interrupted(read) = last else return true
  if read is :failed(cause) { Log.line("moves: the input can't be read: {cause}") }
  read is not :failed(_) | :malformed
}

pub fn read_unless_stopped() -> Stdin.read {
  if not Phase.is_reading() { return :canceled }
  tasks.cancel_when(() => Stdin.read(chunk_bytes), phase.wait_for_stop)
}

// With a folder, a signal mustn't pass for the end of the input. The run would then drain, or use
// up a half-written line.
fn is_signal_behind() -> Bool {
  Desk.is_kept() and desk.changed.wait_until(signal_lag, () => not Phase.is_reading())
}

// This may have cut a line in two. With a folder, that line is left for the next run.
fn Input.interrupt(edit self, read: Stdin.read) -> Next {
  if @move_to_line(is_last: true) and not is_blank(@lines.line()) and not Desk.is_kept() {
    Desk.reject(:stopped)
  }

  :interrupted(read)
}

fn Input.move_to_line(edit self, is_last: Bool) -> Bool {
  @lines.next_from_buffer(edit @chunk, is_last) catch _ { panic("lines have no limit") }
}

fn is_blank(line: [u8]) -> Bool { line.trim().is_empty() }

// Returns the line's report if it has a new one. Any other line is dealt with here.
fn Input.receive_line(edit self) -> Report? {
  (line, line_number) = (@lines.line(), @lines.number)
  if is_blank(line) or @skipper.skips_line() { return none }
  parsed = report.parse_line(line) catch e {
    Log.line("moves: line {line_number} is withheld: {e}")
    Desk.reject(:invalid)
    return none
  }

  match take parsed {
    :report(found) => found
    :withdrawal(person) => {
      count = Desk.withdraw(person, Clock.monotonic())
      saves.log_once_saved(Receipt { line_number, count })
      none
    }
  }
}
