// These tests run the real main on a simulated machine.
import server/scenarios { CommandResult, run_command, start_command, write_file }
import ./audit { Breach }

const late_answer: [u8] = embed "../scenarios/late-answer.txt"

// The machine has scenarios/late-answer.txt, in a file named late.
pub fn with_tool(scene: fn()) {
  scenarios.run(main, autostart: false, files: [("late", late_answer.utf8_lossy())], scene)
}

// Runs one command on a new machine, with this standard input.
pub fn run_tool(command: Str, input: [u8] = []) -> CommandResult {
  var ended = CommandResult {}
  with_tool(() => { ended = run_command(command, input: input) })
  ended
}

// The trace is all that `run` prints, so it ends with the status lines.
pub fn expect_trace(input: Str, trace: Str, exit_code: Int = 0) {
  expect run_tool("run -", input) == CommandResult { exit_code, stdout: trace }
}

pub fn expect_statuses(input: Str, statuses: Str, exit_code: Int = 0) {
  expect run_tool("run - --quiet", input) == CommandResult { exit_code, stdout: statuses }
}

pub fn expect_totals(input: Str, totals: Str, seeds: Int, exit_code: Int = 0) {
  expect run_tool("sweep - --seeds {seeds}", input) == CommandResult { exit_code, stdout: totals }
}

// The real nodes break no rule, so this adds a breach to a real run.
test "a broken rule is printed, and exits with 4 though every ticket cleared" {
  played = scenario.parse(late_answer.utf8_lossy())
  var outcome = simulation.run(played, 1, (_, _) => {})
  outcome.breaches.push(Breach { ticket: "T1", rule: :untrue_finding })
  var printed = List<u8>()
  expect conclude(played, outcome, bytes => printed.extend(bytes)).code == 4
  expect printed.utf8_lossy() == """
    T1 r2 (0,0 to 30,10) CLEARED: gas marked
    RULE BROKEN for T1: an owner's answer doesn't match where the scenario puts its lines

    """
}

test "bad input exits with 2, and nothing is played" with scenarios {
  with_tool(() => {
    expect run_command("run x")
      == CommandResult { exit_code: 2, stderr: "dig-tickets: \"x\": no such file or folder\n" }
    expect run_command("run -", input: "\nat 0s crash gas\n") == CommandResult {
      exit_code: 2,
      stderr: "dig-tickets: line 2: no earlier line declares owner gas\n",
    }

    expect run_command("run late --seed soon").exit_code == 2
    expect run_command("sweep late --seeds 0").exit_code == 2
  })
}

fn cut_short_at(line: Int) -> CommandResult {
  reason = "no line break at the end, so the scenario may have been cut short"
  CommandResult { exit_code: 2, stderr: "dig-tickets: line {line}: {reason}\n" }
}

test "a redraw that has lost its last digit doesn't clear the wrong boundary" with scenarios {
  input = "owner gas\nline gas 0,5 50,5\nat 0s open T1 0,0 9,9 gas\nat 1m redraw T1 0,0 30,1"
  with_tool(() => { expect run_command("run -", input: input) == cut_short_at(4) })
}

test "a comment that ends at CR was cut short, which is said before any bad line" with scenarios {
  input = "owner gas\r\nat 0s open T1 0,0 9,9 water\r\n# The dig is wider now.\r"
  with_tool(() => {
    expect run_command("sweep - --seeds 2", input: input) == cut_short_at(3)
  })
}

// It has a byte order mark, a character of three bytes, a blank line and both kinds of line break.
const whole: Text = "\u{feff}# 9 \u{2264} 10\r\nowner gas\n\nat 0s open T1 0,0 9,10 gas\r\n"

test "wherever a scenario is cut within a line, it's refused with that line's number"
    with scenarios {
  with_tool(() => {
    var line = 1
    for at, byte in whole.bytes {
      if byte == '\n' {
        line += 1
        continue
      }

      write_file("cut", whole.bytes[..=at])
      expect run_command("run cut") == cut_short_at(line)
      expect run_command("sweep - --seeds 1", input: whole.bytes[..=at]) == cut_short_at(line)
    }
  })
}

test "a scenario that opens no ticket is refused, unless a line is bad" with scenarios {
  command = each("run -", "run - --quiet", "sweep -")
  input = each("", "# nothing\n", "owner gas\nowner water\nline gas 20,-50 20,50\nat 0s settle\n")
  with_tool(() => {
    expect run_command(command, input: input)
      == CommandResult { exit_code: 2, stderr: "dig-tickets: the scenario opens no ticket\n" }
    expect run_command(command, input: "at 0s crash oil\n{input}") == CommandResult {
      exit_code: 2,
      stderr: "dig-tickets: line 1: no earlier line declares owner oil\n",
    }
  })
}

test "a time with a little left over is bad input" with scenarios {
  word = each("1.0000009s", "1.0001ms")
  input = "owner gas\nvalid {word}\nat 0s open T1 0,0 9,9 gas\nat 500ms end\n"
  wanted = "a time such as 250ms or 1m30s, in whole milliseconds up to 365d"
  with_tool(() => {
    expect run_command("run - --quiet", input: input) == CommandResult {
      exit_code: 2,
      stderr: "dig-tickets: line 2: expected {wanted}, not {word}\n",
    }
  })
}

test "a whole time may end in zeros" with scenarios {
  input = "valid 3.0000000s\nowner gas\nat 0s open T1 0,0 9,9 gas\nat 1s end\n"
  expect_statuses(input, "T1 r1 (0,0 to 9,9) CLEARED: gas free; valid until 3.000s\n")
}

test "any later step for a cancelled ticket is bad input" with scenarios {
  step = each("renew T1", "cancel T1", "phone T1 gas", "redraw T1 0,0 9,9", "open T1 0,0 9,9 gas")
  input = "owner gas\nat 0s open T1 0,0 9,9 gas\nat 1s cancel T1\nat 2s {step}\n"
  with_tool(() => {
    expect run_command("run -", input: input)
      == CommandResult { exit_code: 2, stderr: "dig-tickets: line 4: T1 was cancelled\n" }
  })
}

test "a call about an unopened ticket, or to an owner that isn't listed yet, is bad input"
    with scenarios {
  unlisted = """
    owner gas
    owner power
    at 0s open T1 0,0 9,9 gas
    at 1s phone T1 power
    at 2s redraw T1 0,0 9,9 power

    """
  unopened = """
    owner gas
    at 0s open T1 0,0 9,9 gas
    at 1s phone T2 gas

    """
  with_tool(() => {
    expect run_command("run -", input: unlisted)
      == CommandResult { exit_code: 2, stderr: "dig-tickets: line 4: T1 doesn't list power\n" }
    expect run_command("run -", input: unopened)
      == CommandResult { exit_code: 2, stderr: "dig-tickets: line 3: T2 hasn't been opened\n" }
  })
}

test "a reader that goes away ends the tool with 141" with scenarios {
  with_tool(() => {
    process = start_command("run late")
    process.close_output()
    expect process.wait_for_exit(1m) == 141
  })
}
