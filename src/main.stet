// The command line.
import cli
import io
import json
import ./desk
import ./group { MinPeople }
import ./helper
import ./intake
import ./keeper
import ./kept { BatchName, Kept }
import ./limits { Limits, NoRoom }
import ./refusal { Refusal }
import ./resolvers
import ./stand_ins/publisher
import ./stand_ins/register
import ./stand_ins/resolver
import ./worker

// Publishes household moves in groups of lookalikes.
type Command =
  | run(RunOptions)            // publish the reports on standard input
  | sample(register.Options)   // print made-up reports
  | resolve(resolver.Options)  // be a resolver for the made-up addresses
  | publish(file: cli.File)    // be a publisher that adds each group to a file

Command is cli.Cli

type Period = Duration where it > 0s, "must be more than 0s"

// Each one takes three descriptors, and a process is often allowed only 1,024.
type Resolvers = Int where 1 <= it <= 256

data RunOptions {
  resolver: cli.Setting,     // the shell command that resolves addresses
  publisher: cli.Setting,    // the shell command that publishes groups
  min_people: MinPeople?,    // the fewest people, and households, in a group (remembered, or 5)
  deadline: Period?,         // how long a report may wait for company (remembered, or 60s)
  max_waiting: Size?,        // how many reports may wait for company at once (remembered, or 10000)
  resolvers: Resolvers = 8,  // how many copies of the resolver to run
  timeout: Period = 10s,     // how long a helper may take to answer before it's restarted
  patience: Period = 5m,     // how long to keep trying a lookup, or sending a group
  grace: Period = 30s,       // how long to drain or finish after a signal
  state: cli.File?,          // the folder that remembers reports and limits for the next run
  batch: BatchName?,         // with --state, name this input, to skip the lines already received
  drain: Bool,               // with --state, still drain at the end of the input
}
  where state is not none or not drain, "--drain needs --state",
    state is not none or batch is none, "--batch needs --state"

RunOptions is cli.Cli {
  resolver as "--resolver COMMAND"
  publisher as "--publisher COMMAND"
  deadline as "--deadline DURATION"
  timeout as "--timeout DURATION"
  patience as "--patience DURATION"
  grace as "--grace DURATION"
  state as "--state DIR"
  batch as "--batch NAME"
}

fn RunOptions.settings(self) -> worker.Settings {
  worker.Settings {
    limits: Limits { min_people: @min_people, deadline: @deadline, max_waiting: @max_waiting },
    resolver: helper.Settings { name: "resolver", command: @resolver.text(), timeout: @timeout },
    resolvers: @resolvers,
    publisher: helper.Settings {
      name: "publisher",
      command: @publisher.text(),
      timeout: @timeout,
      sees_only_public_data: true,
    },
    patience: @patience,
    grace: @grace,
    folder: @state?.path(),
    batch: @batch,
    drains_at_end: @drain,
  }
}

fn run_worker(options: RunOptions) -> u8 {
  // Each option reaches the code that acts on it, unchanged.
  claim before desk.State.new(policy) {
    policy.min_people == (options.min_people else 5)
      and policy.deadline == (options.deadline else 1m)
      and policy.max_waiting == (options.max_waiting else 10_000)
  }

  claim before desk.State.resume(policy, _, _) {
    (options.min_people is none or options.min_people == policy.min_people)
      and (options.deadline is none or options.deadline == policy.deadline)
      and (options.max_waiting is none or options.max_waiting == policy.max_waiting)
  }

  // A folder is told just what the command line says, with no default filled in.
  claim before Kept.set_limits(_, given) {
    given.min_people == options.min_people
      and given.deadline == options.deadline
      and given.max_waiting == options.max_waiting
  }

  claim before Kept.start_run(_, _, batch) { batch == options.batch }

  claim before helper.Helper.new(settings) { settings.timeout == options.timeout }
  claim before intake.run(settings) {
    settings.resolvers == options.resolvers and settings.time_to_stop == options.grace / 2
  }

  claim before resolvers.run(count, _, _, _) { count == options.resolvers }
  claim before resolvers.resolve(_, _, time_limit) {
    if options.deadline is some(deadline) { time_limit == min(deadline, options.patience) }
  }

  // No lookup may hold up the run for longer than --patience.
  claim before resolvers.resolve(_, _, time_limit) { time_limit <= options.patience }

  claim before worker.publish_groups(_, patience) { patience == options.patience }
  claim before worker.stop_on_signal(_, grace) { grace == options.grace }

  worker.Outcome { tally, had_fault } = worker.run(options.settings()) catch e {
    return match e {
      NoRoom(_) => cli.report(cli.invalid("moves", "--max-waiting is below --min-people"))
      Refusal(refused) => io.report(2, "moves: {refused}")
      keeper.NotSaved(not_saved) => fail not_saved
    }
  }

  io.write_stdout("{json.encode(tally)}\n")
  if had_fault { 1 } else { 0 }
}

fn run(command: Command) -> u8 {
  match command {
    :run(options) => return run_worker(options)
    :sample(options) => register.run(options)
    :resolve(options) => resolver.run(options)
    :publish(file) => publisher.run(file.path())
  }

  0
}

fn main() -> u8 {
  claim before run_worker(options) {
    any cli.read<Command>(_, _, _, _, _) returned :run(given) { identical(options, given) }
  }

  command = cli.read<Command>("moves") catch e { return cli.report(e) }
  run(command) catch e { io.report(1, "moves: {e}") }
}
