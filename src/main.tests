// These tests run the real main on a simulated machine.
import server/scenarios { CommandResult, run_command, start_command }

const late_answer: [u8] = embed "../scenarios/late-answer.txt"
const late_answer_trace: [u8] = embed "../test/late-answer.out"

fn with_tool(scene: fn()) {
  scenarios.run(main, autostart: false, files: [("late", late_answer.utf8_lossy())], scene)
}

test "the trace shows a late answer being ignored" with scenarios {
  with_tool(() => {
    expect run_command("run late") == CommandResult { stdout: late_answer_trace.utf8_lossy() }
  })
}

test "a ticket that isn't cleared says what it's waiting for" with scenarios {
  input = """
    owner gas
    owner water
    at 0s crash water
    at 0s open T1 0,0 1,1 gas
    at 0s open T2 0,0 1,1 gas
    at 0s open T3 0,0 1,1 gas water
    at 1s crash collector
    at 2s redraw T2 0,0 2,2
    at 2s open T4 0,0 1,1 gas
    """
  summary = """
    T1 r1 (0,0 to 1,1) CLEARED: gas free
    T2 r2 (0,0 to 2,2) NOT CLEARED: not filed; the collector is down
    T3 r1 (0,0 to 1,1) NOT CLEARED: waiting for water (down); the collector is down
    T4 r1 (0,0 to 1,1) NOT CLEARED: not filed; the collector is down

    """
  with_tool(() => {
    expect run_command("run - --quiet", input: input)
      == CommandResult { exit_code: 1, stdout: summary }
  })
}

test "a sweep adds up its runs" with scenarios {
  summary = """
    runs that cleared every ticket: 3 of 3
    latest clearance: 4.520s, with seed 1
    messages: 18 sent, 0 repeated, 0 dropped
    crashes: 3
    late answers ignored: 3
    rules broken: 0

    """
  with_tool(() => {
    expect run_command("sweep late --seeds 3") == CommandResult { stdout: summary }
  })
}

test "a sweep names a seed that leaves a ticket waiting" with scenarios {
  input = "owner gas\nat 0s network drop 100% repeat 100%\nat 0s open T1 0,0 1,1 gas"
  summary = """
    runs that cleared every ticket: 0 of 1
    first that didn't: seed 1
    messages: 15 sent, 15 repeated, 30 dropped
    crashes: 0
    late answers ignored: 0
    rules broken: 0

    """
  with_tool(() => {
    expect run_command("sweep - --seeds 1", input: input)
      == CommandResult { exit_code: 1, stdout: summary }
  })
}

test "bad input exits with 2, and nothing is played" with scenarios {
  with_tool(() => {
    expect run_command("run x")
      == CommandResult { exit_code: 2, stderr: "dig-tickets: \"x\": no such file or folder\n" }
    expect run_command("run -", input: "\nat 0s crash gas") == CommandResult {
      exit_code: 2,
      stderr: "dig-tickets: line 2: no earlier line declares owner gas\n",
    }

    expect run_command("run late --seed soon").exit_code == 2
    expect run_command("sweep late --seeds 0").exit_code == 2
  })
}

test "a reader that goes away ends the tool with 141" with scenarios {
  with_tool(() => {
    process = start_command("run late")
    process.close_output()
    expect process.wait_for_exit(1m) == 141
  })
}
