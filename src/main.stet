// The command line.
import cli
import io
import ./stand_ins/publisher
import ./stand_ins/register
import ./stand_ins/resolver

// Publishes household moves in groups of lookalikes.
type Command =
  | sample(register.Options)   // print made-up reports
  | resolve(resolver.Options)  // be a resolver for the made-up addresses
  | publish(file: cli.File)    // be a publisher that adds each group to a file

Command is cli.Cli

fn run(command: Command) -> u8 {
  match command {
    :sample(options) => register.run(options)
    :resolve(options) => resolver.run(options)
    :publish(file) => publisher.run(file.path())
  }

  0
}

fn main() -> u8 {
  command = cli.read<Command>("moves") catch e { return cli.report(e) }
  run(command) catch e { io.report(1, "moves: {e}") }
}
