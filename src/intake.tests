import exec { FakeExec, FakeStreams, Script, Scripts }
import system { FakeLog, FakeStdin }
import ./phase { Phase }
import ./planner { Policy }
import ./saves { Saves, Waiters }

with Exec, Scripts = FakeExec.new(), Net = FakeStreams.new(), Log = FakeLog.new()
with Stdin = FakeStdin.new([]), Phase = phase.Current {}, Saves = Waiters {}
with Desk = desk.State.new(Policy { min_people: 2, deadline: 1m, max_waiting: 10 })

const line = `{"person":1,"age":30,"origin":"a","destination":"b"}`

test "input that fails isn't taken for input that has ended, and its torn line is counted" {
  Stdin.read.answer_next(:ok(copy "{line}\n{line}".bytes))
  Stdin.read.answer_next(each(:failed(:other), :malformed))
  var queued = 0
  expect not read_reports(Leftovers {}, _ => queued += 1)
  expect queued == 1 and Desk.progress() == desk.Progress { received: 2, published: 0, withheld: 1 }
}

test "input that ends may leave off its last line ending" {
  Stdin.read.answer_next(:ok(copy "{line}\n{line}".bytes))
  var queued = 0
  expect read_reports(Leftovers {}, _ => queued += 1)
  expect queued == 2
}

// The planner's claims about deadlines suppose this.
test "however the resolvers take turns, a later report never has an earlier arrival" {
  answer = `{"address":"a","areas":["A"]}` + "\n" + `{"address":"b","areas":["B"]}` + "\n"
  Exec.register("sh", Script { steps: [:stdout(answer.repeat(8)), :read_to_end] })
  Exec.register_once("sh", Script { steps: [:sleep(3s), :stdout(answer.repeat(8)), :read_to_end] })
  Stdin.after(1s, "{line}\n".repeat(4))
  Stdin.after(2s, "{line}\n".repeat(4))
  resolver = helper.Settings { name: "resolver", command: "atlas", timeout: 10s }
  settings = Settings {
    resolver,
    resolvers: 3,
    time_to_look_up: 1m,
    time_to_stop: 1s,
    leftovers: Leftovers {},
  }

  expect simulate(only: [], () => run(settings))

  arrivals = Desk.resolve.calls.map(call => (call.args.move.id, call.args.move.arrived))
  expect arrivals.size == 8 and not arrivals.is_sorted()
  expect arrivals.sorted().map(((_, arrived)) => arrived).is_sorted()
}

// README.md has an operator skip this many lines, not counting blank ones, to go on after a stop.
test "wherever the input is stopped, each line that has shown more than blanks is counted" {
  withdrawal = `{"withdraw":1}`
  input =
    ["", line, " \t\r", "nonsense\r", withdrawal, "\r", "  {line}", line, withdrawal].join("\n")
  was_read = input[..each(1..=input.size)]
  Stdin.read.answer_next(:ok(copy was_read.bytes))
  Stdin.read.answer_next(each(:canceled, :failed(:other), :closed))
  _ = read_reports(Leftovers {}, _ => {})
  tally = Desk.final_tally()
  expect tally.received + (tally.withdrawals else 0)
    == was_read.lines().count(text => not text.is_blank())
}
