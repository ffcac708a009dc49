// dig-tickets run FILE [--seed N] [--quiet]
// dig-tickets sweep FILE [--seeds N]
//
// Reads a scenario, plays it, and prints what happened.
import cli
import io
import system
import ./report
import ./scenario { Scenario }
import ./simulation
import ./sweep { SeedCount }

// Collects utility owners' answers to dig tickets, over a simulated network.
type Command =
  | run(file: cli.FileOrDash, Run)      // play a scenario, and print what happens
  | sweep(file: cli.FileOrDash, Sweep)  // play it with many seeds, and print totals

data Run {
  seed: Int = 1,  // decides every random fault
  quiet: Bool,    // print only how it ended
}

data Sweep {
  seeds: SeedCount = 1000,  // play seeds 1 to N
}

Command is cli.Cli
Run is cli.Cli { seed as "--seed N", quiet as "-q --quiet" }
Sweep is cli.Cli { seeds as "--seeds N" }

table Exit    | code: u8 {
  all_cleared | 0
  not_cleared | 1
  bad_input   | 2
  output_lost | 3
  rule_broken | 4
}

data Failure { exit: Exit, message: Text }

fn read_scenario(file: cli.FileOrDash) -> Scenario {
  bytes = io.reader_or_stdin(file.path()).read_all() catch e {
    fail Failure { exit: :bad_input, message: "{e}" }
  }

  text = bytes.utf8() else fail Failure { exit: :bad_input, message: "the scenario isn't UTF-8" }
  scenario.parse(text) catch e {
    fail Failure { exit: :bad_input, message: "line {e.number}: {e.message}" }
  }
}

fn run(scenario: Scenario, options: Run, print: fn([u8]) fails io.Error) -> Exit {
  outcome = simulation.run(scenario, options.seed, (at, event) => {
    if not options.quiet and report.trace_line(at, event) is some(line) { print("{line}\n") }
  })

  if not options.quiet { print("\n") }
  for id, _ in outcome.cluster.requests { print("{report.status_line(outcome.cluster, id)}\n") }
  for breach in outcome.breaches { print("{report.breach_line(breach)}\n") }
  exit_for(keeps_rules: outcome.breaches.is_empty(), is_all_cleared: outcome.is_all_cleared())
}

fn run_sweep(scenario: Scenario, options: Sweep, print: fn([u8]) fails io.Error) -> Exit {
  totals = sweep.run(scenario, options.seeds)
  print(report.sweep_summary(totals))
  exit_for(
    keeps_rules: totals.breaches.is_empty(),
    is_all_cleared: totals.uncleared_seeds.is_empty(),
  )
}

table exit_for(keeps_rules: Bool, is_all_cleared: Bool) -> Exit {
  false | _     => :rule_broken
  true  | false => :not_cleared
  true  | true  => :all_cleared
}

fn perform(command: Command) -> Exit {
  var exit = Exit.all_cleared
  io.with_stdout(print => {
    exit = match command {
      :run(file, options) => run(read_scenario(file), options, print)
      :sweep(file, options) => run_sweep(read_scenario(file), options, print)
    }
  }) catch io.Error(e) {
    fail Failure { exit: :output_lost, message: "output was lost: {e}" }
  }

  exit
}

fn main() -> u8 {
  command = cli.read<Command>("dig-tickets") catch e { return cli.report(e) }
  exit = perform(command) catch e {
    return io.report(e.exit.code, "dig-tickets: {system.unquoted_line(e.message)}")
  }

  exit.code
}
