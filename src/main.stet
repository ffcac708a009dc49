// dig-tickets run FILE [--seed N] [--quiet]
// dig-tickets sweep FILE [--seeds N]
//
// Reads a scenario, plays it, and prints what happened.
import cli
import io
import system
import ./report
import ./scenario { Scenario }
import ./simulation { Outcome }
import ./sweep { SeedCount }
import ./warning { requests_need_no_warning, steps_need_no_warning }

// Collects utility owners' answers to dig tickets, over a simulated network.
type Command =
  | run(file: cli.FileOrDash, Run)      // play a scenario, and print what happens
  | sweep(file: cli.FileOrDash, Sweep)  // play it with many seeds, and print totals

data Run {
  seed: Int = 1,  // decides every random fault
  quiet: Bool,    // print only how it ended
}

data Sweep {
  seeds: SeedCount = 1000,  // play seeds 1 to N
}

Command is cli.Cli
Run is cli.Cli { seed as "--seed N", quiet as "-q --quiet" }
Sweep is cli.Cli { seeds as "--seeds N" }

table Exit    | code: u8 {
  all_cleared | 0
  not_cleared | 1
  bad_input   | 2
  output_lost | 3
  rule_broken | 4
  warned      | 5
}

data Failure { exit: Exit, message: Text }

spec fn is_safe_to_dig(outcome: Outcome) -> Bool {
  outcome.breaches.is_empty() and outcome.is_all_cleared()
}

spec fn are_all_runs_safe() -> Bool {
  simulation.run called and every simulation.run returned outcome { is_safe_to_dig(outcome) }
}

// `run` finds its warnings in the requests, and `sweep` in the steps, so each proves one side of
// the `or`. src/warning.stet says why they differ.
spec fn runs_need_no_warning() -> Bool {
  every simulation.run(played, _, _) returned outcome {
    requests_need_no_warning(played, outcome.cluster) or steps_need_no_warning(played)
  }
}

fn read_scenario(file: cli.FileOrDash) -> Scenario {
  bytes = io.reader_or_stdin(file.path()).read_all() catch e {
    fail Failure { exit: :bad_input, message: "{e}" }
  }

  // This comes first, since a cut can also spoil a character or make its line a bad one.
  if not bytes.is_empty() and bytes.last() != '\n' {
    number = bytes.count(byte => byte == '\n') + 1
    reason = "no line break at the end, so the scenario may have been cut short"
    fail Failure { exit: :bad_input, message: "line {number}: {reason}" }
  }

  text = bytes.utf8() else fail Failure { exit: :bad_input, message: "the scenario isn't UTF-8" }
  parsed = scenario.parse(text) catch e {
    fail Failure { exit: :bad_input, message: "line {e.number}: {e.message}" }
  }

  // With no ticket left waiting, this would look like success.
  if not parsed.steps.any(step => step.action is :draw(_)) {
    fail Failure { exit: :bad_input, message: "the scenario opens no ticket" }
  }

  parsed
}

fn run(scenario: Scenario, options: Run, print: fn([u8]) fails io.Error) -> Exit {
  claim if succeeds {
    last simulation.run returned outcome
      and last conclude(source, concluded, _) returned exit
      and identical(source, scenario)
      and identical(concluded, outcome)
      and result == exit
  }

  claim if succeeds and result == :all_cleared { are_all_runs_safe() }
  claim if succeeds and result == :all_cleared { runs_need_no_warning() }

  // The seed that a sweep names gives the same run here.
  claim before simulation.run(played, seed, _) {
    identical(played, scenario) and seed == options.seed
  }

  outcome = simulation.run(scenario, options.seed, (at, event) => {
    if not options.quiet and report.trace_line(at, event) is some(line) { print("{line}\n") }
  })

  if not options.quiet { print("\n") }
  conclude(scenario, outcome, print)
}

// Prints each ticket's status, and any rule that was broken.
fn conclude(scenario: Scenario, outcome: Outcome, print: fn([u8]) fails io.Error) -> Exit {
  spec due = warning.from_requests(scenario, outcome.cluster)
  claim if succeeds {
    every id, _ in outcome.cluster.requests {
      print_line(report.status(outcome, due, id), _) returned _
    }
  }

  claim if succeeds { (result == :rule_broken) == not outcome.breaches.is_empty() }
  claim if succeeds {
    (result is :all_cleared | :warned) == is_safe_to_dig(outcome)
  }

  claim if succeeds and is_safe_to_dig(outcome) {
    (result == :all_cleared) == requests_need_no_warning(scenario, outcome.cluster)
  }

  warnings = warning.from_requests(scenario, outcome.cluster)
  for id, _ in outcome.cluster.requests {
    invariant every done, _ in outcome.cluster.requests {
      _rest.has(done) or print_line(report.status(outcome, warnings, done), _) returned _
    }

    print_line(report.status(outcome, warnings, id), print)
  }

  for breach in outcome.breaches { print_line(report.breach_line(breach), print) }
  exit_for(
    keeps_rules: outcome.breaches.is_empty(),
    is_all_cleared: outcome.is_all_cleared(),
    has_warning: not warnings.is_empty(),
  )
}

// A claim can't name the calls of `print` itself.
fn print_line(line: Str, print: fn([u8]) fails io.Error) { print("{line}\n") }

fn run_sweep(scenario: Scenario, options: Sweep, print: fn([u8]) fails io.Error) -> Exit {
  claim if succeeds {
    last sweep.run returned totals and (result == :rule_broken) == not totals.breaches.is_empty()
  }

  claim if succeeds and result == :all_cleared { are_all_runs_safe() }
  claim if succeeds and result == :all_cleared { runs_need_no_warning() }
  claim before sweep.run(played, seeds) { identical(played, scenario) and seeds == options.seeds }

  totals = sweep.run(scenario, options.seeds)
  print(report.sweep_summary(totals))
  warnings = warning.from_steps(scenario)
  print(report.sweep_warnings(warnings))
  exit_for(
    keeps_rules: totals.breaches.is_empty(),
    is_all_cleared: totals.uncleared_seeds.is_empty(),
    has_warning: not warnings.is_empty(),
  )
}

table exit_for(keeps_rules: Bool, is_all_cleared: Bool, has_warning: Bool) -> Exit {
  false | _     | _     => :rule_broken
  true  | false | _     => :not_cleared
  true  | true  | true  => :warned
  true  | true  | false => :all_cleared
}

fn perform(command: Command) -> Exit {
  var exit = Exit.all_cleared
  io.with_stdout(print => {
    exit = match command {
      :run(file, options) => run(read_scenario(file), options, print)
      :sweep(file, options) => run_sweep(read_scenario(file), options, print)
    }
  }) catch io.Error(e) {
    fail Failure { exit: :output_lost, message: "output was lost: {e}" }
  }

  exit
}

fn main() -> u8 {
  // Once the command line is accepted, it exits with 0 only if it played the scenario, and every
  // run ended with every uncancelled ticket cleared, and broke no rule.
  claim result != 0 or cli.report called or are_all_runs_safe()

  // Nor does it while an unlisted owner's line touches an uncancelled ticket's latest boundary.
  claim result != 0 or runs_need_no_warning()

  // It plays nothing unless the last byte that it read ends a line.
  claim before simulation.run(_, _, _) {
    last io.Reader.read_all returned bytes and bytes.last() == '\n'
  }

  // It never plays a scenario that opens no ticket.
  claim before simulation.run(played, _, _) {
    any step in played.steps { step.action is :draw(_) }
  }

  command = cli.read<Command>("dig-tickets") catch e { return cli.report(e) }
  exit = perform(command) catch e {
    return io.report(e.exit.code, "dig-tickets: {system.unquoted_line(e.message)}")
  }

  exit.code
}
