// Another program, which answers each line with one line. It's started when it's first needed, and
// replaced whenever it fails.
import backoff
import error
import exec
import net
import streams
import system
import tasks

pub data Settings {
  name: Text,
  command: Text,  // A shell line from the operator. No data is ever put in it.
  timeout: Duration,
  // Its errors may repeat what it was asked, so they're only logged if that's public.
  sees_only_public_data: Bool = false,
}

pub type Helper { settings: Settings, running: Running? = none }

// Dropping it kills the program.
type Running { child: exec.Child, input: net.ConnId, output: net.ConnId, lines: streams.LineReader }

const first_retry_delay = 100ms
const longest_retry_delay = 5s
const time_to_exit = 2s

pub fn Helper.new(settings: Settings) -> Helper { Helper { settings } }

// Repeats the question until `accept` takes an answer. Returns none if the task is canceled or
// reaches its deadline first. Neither line is logged, since both may hold an address.
pub fn Helper.ask<T: Owned>(edit self, question: Str, accept: fn([u8]) -> T?) -> T? {
  var failures = 0
  while not tasks.is_canceled() {
    return tasks.limit_waits(@settings.timeout, () => @ask_once(question, accept)) catch e {
      // If it were left running, a late answer would be taken for the next question's.
      @running = none
      if tasks.is_canceled() { break }

      Log.line("moves: the {@settings.name} failed: {e}")
      failures += 1
      _ = tasks.sleep(backoff.delay_after(failures, first_retry_delay, longest_retry_delay))
      continue
    }
  }

  none
}

fn Helper.ask_once<T: Owned>(edit self, question: Str, accept: fn([u8]) -> T?) -> T {
  if @running is none { @running = start(@settings) }
  edit running = @running else panic("it was just started")
  running.input.add("{question}\n")
  error.check(running.output.next_line(edit running.lines), "it quit without an answer")
  accept(running.lines.line()) else fail error.other("its answer doesn't fit the question")
}

// Closes the program's input, which asks it to exit, and kills it if it doesn't.
pub fn Helper.finish(take self) {
  running = take @running else return
  Net.close(running.input)
  _ = tasks.limit_waits(time_to_exit, () => exec.wait_for_end(running.child))
}

fn start(settings: Settings) -> Running {
  errors: exec.Stdio = if settings.sees_only_public_data { :inherit } else { :discard }

  // In a tree of its own, it doesn't get the terminal's Ctrl-C, and so can help with the drain.
  options = exec.Start { input: :pipe, output: :pipe, error: errors, group: :tree(0s) }
  child = match exec.start(exec.any_program("sh", ["-c", settings.command]), options) {
    :started(started) => started
    :not_runnable => fail error.other("the shell can't be run")
    :failed(cause) => fail error.other("it didn't start: {cause}")
  }

  input = Exec.stream(child, :input) else panic("the input is a pipe")
  output = Exec.stream(child, :output) else panic("the output is a pipe")
  Running { child, input, output, lines: streams.LineReader.new(system.no_limit) }
}
