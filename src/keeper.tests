// These tests run workers one after another on a folder, on a simulated machine.
import server/scenarios { CommandResult, HostProcess, run_command, start_command, wait }
import ./ledger { Tally, Withheld }
import ./scene {
  FakeFeed, Feed, command_line, dalby, exact_line, line_for, lookalikes, summaries, tally_in,
  vaksala, with_helpers,
}

with scenarios, Feed = FakeFeed {}

// With this deadline, a report reaches another level every 10 s. A lookup takes 2 s.
fn keeping(
  options: Str = "",
  resolver: Str = "atlas",
  publisher: Str = "feed",
  min_people: Int = 2,
) -> Text {
  command_line("--state held {options}", resolver, publisher, min_people)
}

// Runs a worker that has to end without a fault.
fn run_well(command: Str, input: Str = "") -> Tally {
  result = run_command(command, input: input)
  expect result.exit_code == 0
  tally_in(result.stdout)
}

test "the end of the input drains nothing, and old and new reports form groups together" {
  with_helpers(() => {
    expect run_command(keeping(), input: line_for(1, 30) + line_for(2, 90)) == CommandResult {
      stdout: `{"received":2,"published":0,"withheld":0,"withheld_because":{"invalid":0,`
        + `"unknown_address":0,"lookup_failed":0,"no_company":0,"stopped":0},"waiting":2}`
        + "\n",
    }

    tally = run_well(keeping(), line_for(3, 31))
    expect (tally.received, tally.published, tally.waiting) == (3, 2, 1)
    expect summaries() == ["2 aged 30-34 from Vaksala"]
  })
}

test "people and households are recognized across runs" {
  with_helpers(() => {
    _ = run_well(keeping(), line_for(1, 30))
    again = each(exact_line(1, 30, "{vaksala} 9", dalby), exact_line(2, 30, "{vaksala} 1", dalby))
    expect run_well(keeping(), again).waiting == 2 and summaries() == []
  })
}

test "after a signal, lookups finish and groups go out, and a half-read line isn't received" {
  with_helpers(() => {
    worker = start_command(keeping("--resolvers 1"))
    worker.type_text(line_for(7, 52) + line_for(8, 57) + lookalikes(2) + `{"person":`)
    wait(500ms)
    worker.signal(each(:term, :int, :hup))
    expect worker.wait_for_exit(10s) == 0
    tally = tally_in(worker.stdout())
    expect (tally.received, tally.published, tally.withheld, tally.waiting) == (4, 2, 0, 2)
  })
}

test "a lookup that a stop cuts short starts again, and one that finished doesn't" {
  with_helpers(() => {
    worker = start_command(keeping("--resolvers 1 --grace 6s"))
    worker.type_text(line_for(1, 30) + line_for(2, 31) + line_for(3, 90))
    wait(100ms)
    worker.signal(:term)
    expect worker.wait_for_exit(3500ms) == 0 and tally_in(worker.stdout()).waiting == 3

    // Only the two that weren't resolved can fail.
    tally = tally_in(run_command(keeping(resolver: "silent")).stdout)
    expect tally.withheld_because == Withheld { lookup_failed: 2, no_company: 1 }
  })
}

test "a lookup that starts again has a new deadline, and doesn't prolong a later report's" {
  with_helpers(() => {
    worker = start_command(keeping("--grace 2s", resolver: "picky"))
    worker.type_text(line_for(1, 90, "M/Atlantis") + line_for(1, 30))
    wait(5s)
    worker.signal(:term)
    expect worker.wait_for_exit(5s) == 0 and tally_in(worker.stdout()).waiting == 2

    wait(60s)
    next = start_command(keeping())
    wait(70s)
    next.close_input()
    expect next.wait_for_exit(5s) == 0 and tally_in(next.stdout()).waiting == 1
    expect next.stderr() == "moves: 2 received, 0 published, 1 withheld\n"
  })
}

test "a group that wasn't acknowledged is sent first, unchanged and under its old id" {
  with_helpers(() => {
    input = lookalikes(2) + line_for(7, 50) + line_for(8, 50) + line_for(9, 90)
    down = keeping("--resolvers 1 --patience 20s", publisher: "silent")
    first = run_command(down, input: input)
    tally = tally_in(first.stdout)
    expect first.exit_code == 1 and first.stdout.contains(`"waiting":3,"unconfirmed":`)
    expect tally.withheld == 0 and tally.unconfirmed?.moves == 2

    second = run_command(down)
    expect second.exit_code == 1 and tally_in(second.stdout) == tally

    expect run_well(keeping(), line_for(10, 90)).published == 6
    expect Feed.groups()[0] == tally.unconfirmed
  })
}

test "the exit code speaks for this run alone" {
  with_helpers(() => {
    expect run_command(keeping(), input: "nonsense\n").exit_code == 1
    expect run_well(keeping()).withheld_because == Withheld { invalid: 1 }
    expect run_command(keeping(), input: "nonsense\n").exit_code == 1
  })
}
