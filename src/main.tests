// Helpers that run the real main on a simulated machine, and tests of how it ends. The tests of its
// rules are in end_to_end/, with a file for each subject.
import server/scenarios { CommandResult, run_command, start_command }
import ./audit { Breach }

const late_answer: [u8] = embed "../scenarios/late-answer.txt"

// The machine has scenarios/late-answer.txt, in a file named late.
pub fn with_tool(scene: fn()) {
  scenarios.run(main, autostart: false, files: [("late", late_answer.utf8_lossy())], scene)
}

// Runs one command on a new machine, with this standard input.
pub fn run_tool(command: Str, input: [u8] = []) -> CommandResult {
  var ended = CommandResult {}
  with_tool(() => { ended = run_command(command, input: input) })
  ended
}

// The trace is all that `run` prints, so it ends with the status lines.
pub fn expect_trace(input: Str, trace: Str, exit_code: Int = 0) {
  expect run_tool("run -", input) == CommandResult { exit_code, stdout: trace }
}

pub fn expect_statuses(input: Str, statuses: Str, exit_code: Int = 0) {
  expect run_tool("run - --quiet", input) == CommandResult { exit_code, stdout: statuses }
}

pub fn expect_totals(input: Str, totals: Str, seeds: Int, exit_code: Int = 0) {
  expect run_tool("sweep - --seeds {seeds}", input) == CommandResult { exit_code, stdout: totals }
}

// The real nodes break no rule, so this adds a breach to a real run.
test "a broken rule is printed, and exits with 4 though every ticket cleared" {
  played = scenario.parse(late_answer.utf8_lossy())
  var outcome = simulation.run(played, 1, (_, _) => {})
  outcome.breaches.push(Breach { ticket: "T1", rule: :untrue_finding })
  var printed = List<u8>()
  expect conclude(played, outcome, bytes => printed.extend(bytes)).code == 4
  expect printed.utf8_lossy() == """
    T1 r2 (0,0 to 30,10) CLEARED: gas marked
    RULE BROKEN for T1: an owner's answer doesn't match where the scenario puts its lines

    """
}

test "a reader that goes away ends the tool with 141" with scenarios {
  with_tool(() => {
    process = start_command("run late")
    process.close_output()
    expect process.wait_for_exit(1m) == 141
  })
}
