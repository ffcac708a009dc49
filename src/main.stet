// dig-tickets run FILE [--seed N] [--quiet]
//
// Reads a scenario, plays it, and prints what happened.
import cli
import io
import system
import ./report
import ./scenario { Scenario }
import ./simulation { Outcome }

// Collects utility owners' answers to dig tickets, over a simulated network.
type Command =
  | run(file: cli.FileOrDash, Run)  // play a scenario, and print what happens

data Run {
  seed: Int = 1,  // decides every random fault
  quiet: Bool,    // print only how it ended
}

Command is cli.Cli
Run is cli.Cli { seed as "--seed N", quiet as "-q --quiet" }

table Exit    | code: u8 {
  all_cleared | 0
  not_cleared | 1
  bad_input   | 2
  output_lost | 3
  rule_broken | 4
}

data Failure { exit: Exit, message: Text }

fn read_scenario(file: cli.FileOrDash) -> Scenario {
  bytes = io.reader_or_stdin(file.path()).read_all() catch e {
    fail Failure { exit: :bad_input, message: "{e}" }
  }

  text = bytes.utf8() else fail Failure { exit: :bad_input, message: "the scenario isn't UTF-8" }
  scenario.parse(text) catch e {
    fail Failure { exit: :bad_input, message: "line {e.number}: {e.message}" }
  }
}

fn run(scenario: Scenario, options: Run, print: fn([u8]) fails io.Error) -> Exit {
  outcome = simulation.run(scenario, options.seed, (at, event) => {
    if not options.quiet and report.trace_line(at, event) is some(line) { print("{line}\n") }
  })

  if not options.quiet { print("\n") }
  for id, _ in outcome.cluster.requests { print("{report.status_line(outcome.cluster, id)}\n") }
  for breach in outcome.breaches { print("{report.breach_line(breach)}\n") }
  exit_for(outcome)
}

fn exit_for(outcome: Outcome) -> Exit {
  if not outcome.breaches.is_empty() { return :rule_broken }
  if outcome.is_all_cleared() { :all_cleared } else { :not_cleared }
}

fn perform(command: Command) -> Exit {
  var exit = Exit.all_cleared
  io.with_stdout(print => {
    exit = match command {
      :run(file, options) => run(read_scenario(file), options, print)
    }
  }) catch io.Error(e) {
    fail Failure { exit: :output_lost, message: "output was lost: {e}" }
  }

  exit
}

fn main() -> u8 {
  command = cli.read<Command>("dig-tickets") catch e { return cli.report(e) }
  exit = perform(command) catch e {
    return io.report(e.exit.code, "dig-tickets: {system.unquoted_line(e.message)}")
  }

  exit.code
}
