// How the scenarios run `moves run`.
import server/scenarios { CommandResult, HostProcess, run_command, start_command }
import ../../tally { Tally }
import ./lines { lookalikes }
import ./scene { tally_in }

// A command line. An option that's none is left out of it.
pub data Run {
  resolver: Text = "atlas",  // Its lookups take 2 s.
  publisher: Text = "feed",
  min_people: Int? = 2,
  deadline: Duration? = 80s,  // A report then reaches another level every 10 s.
  max_waiting: Int? = none,
  resolvers: Int? = none,
  timeout: Duration? = none,
  patience: Duration? = none,
  grace: Duration? = none,
  state: Text? = none,
  batch: Text? = none,
  drain: Bool = false,
}

pub const in_memory = Run {}
pub const on_folder = Run { state: "held" }

// This leaves every limit to the defaults, or to what a folder remembers.
pub const no_limits = Run { min_people: none, deadline: none }

// The tickets' cases run like this. Each report is resolved at once, in the order of the input.
pub const in_towns = Run { ..no_limits, resolver: "towns", resolvers: 1, deadline: 1h }
pub const towns_on_folder = Run { ..in_towns, state: "held" }

// This is for repeating after a fault. Nothing comes due, so a report can only go out with others
// of its age.
pub const repeated = Run { ..on_folder, batch: "mon", resolvers: 2, deadline: 100000h }

fn Run.arguments(self) -> Text {
  "run --resolver {@resolver} --publisher {@publisher}"
    + option("min-people", @min_people)
    + option("deadline", @deadline)
    + option("max-waiting", @max_waiting)
    + option("resolvers", @resolvers)
    + option("timeout", @timeout)
    + option("patience", @patience)
    + option("grace", @grace)
    + option("state", @state)
    + option("batch", @batch)
    + if @drain { " --drain" } else { "" }
}

fn option<T: Shown>(name: Str, value: T?) -> Text {
  if value is some(given) { " --{name} '{given}'" } else { "" }
}

// Without `input`, the worker's input stays open for `type_text`.
pub fn Run.start(self, input: Str? = none) -> HostProcess {
  start_command(@arguments(), piped_input: input?.bytes)
}

pub fn Run.complete(self, input: Str = "") -> CommandResult {
  run_command(@arguments(), input: input)
}

// The run has to end without a fault.
pub fn Run.complete_well(self, input: Str = "") -> Tally {
  result = @complete(input)
  expect result.exit_code == 0
  tally_in(result.stdout)
}

// Leaves a group of people 0 and 1 unconfirmed, and the reports in `behind` in the folder.
pub fn stall_with(behind: Str) {
  stalled = Run { ..on_folder, resolvers: 1, patience: 9s, publisher: "silent" }
  expect tally_in(stalled.complete(lookalikes(2) + behind).stdout).unconfirmed?.moves == 2
}
