// Which command lines and scenarios are accepted, and which are refused with exit code 2.
import server/scenarios { CommandResult, run_command, write_file }
import ../main { expect_statuses, run_tool, with_tool }

with scenarios

fn expect_bad_input(command: Str, input: Str, message: Str) {
  expect run_tool(command, input)
    == CommandResult { exit_code: 2, stderr: "dig-tickets: {message}\n" }
}

test "bad input exits with 2, and nothing is played" {
  expect_bad_input("run x", "", "\"x\": no such file or folder")
  expect_bad_input("run -", "\nat 0s crash gas\n", "line 2: no earlier line declares owner gas")

  expect run_tool("run late --seed soon").exit_code == 2
  expect run_tool("sweep late --seeds 0").exit_code == 2
}

test "a scenario that opens no ticket is refused, unless a line is bad" {
  command = each("run -", "run - --quiet", "sweep -")
  input = each("", "# nothing\n", "owner gas\nowner water\nline gas 20,-50 20,50\nat 0s settle\n")
  expect_bad_input(command, input, "the scenario opens no ticket")
  expect_bad_input(
    command,
    "at 0s crash oil\n{input}",
    "line 1: no earlier line declares owner oil",
  )
}

test "any later step for a cancelled ticket is bad input" {
  step = each("renew T1", "cancel T1", "phone T1 gas", "redraw T1 0,0 9,9", "open T1 0,0 9,9 gas")
  input = "owner gas\nat 0s open T1 0,0 9,9 gas\nat 1s cancel T1\nat 2s {step}\n"
  expect_bad_input("run -", input, "line 4: T1 was cancelled")
}

test "a call about an unopened ticket, or to an owner that isn't listed yet, is bad input" {
  unlisted = """
    owner gas
    owner power
    at 0s open T1 0,0 9,9 gas
    at 1s phone T1 power
    at 2s redraw T1 0,0 9,9 power

    """
  unopened = """
    owner gas
    at 0s open T1 0,0 9,9 gas
    at 1s phone T2 gas

    """
  expect_bad_input("run -", unlisted, "line 4: T1 doesn't list power")
  expect_bad_input("run -", unopened, "line 3: T2 hasn't been opened")
}

test "a # in the middle of a word is bad input" {
  input = "owner gas\nowner water\nat 0s open T1 0,0 9,9 water#1 gas\n"
  message = "line 3: expected # only at the start of a comment, not inside water#1"
  expect_bad_input("run -", input, message)
}

test "a time with a little left over is bad input" {
  word = each("1.0000009s", "1.0001ms")
  input = "owner gas\nvalid {word}\nat 0s open T1 0,0 9,9 gas\nat 500ms end\n"
  wanted = "a time such as 250ms or 1m30s, in whole milliseconds up to 365d"
  expect_bad_input("run - --quiet", input, "line 2: expected {wanted}, not {word}")
}

test "a whole time may end in zeros" {
  input = "valid 3.0000000s\nowner gas\nat 0s open T1 0,0 9,9 gas\nat 1s end\n"
  expect_statuses(input, "T1 r1 (0,0 to 9,9) CLEARED: gas free; valid until 3.000s\n")
}

test "a time may be in any unit or in ISO notation, and its parts may add up" {
  input = """
    valid 1w
    owner gas marking PT1M
    line gas 5,-50 5,50
    at 0.5ms500us open T1 0,0 9,9 gas
    at 0.0000125d open T2 0,0 9,9 gas
    at 1m20ms1000us end

    """
  statuses = """
    T1 r1 (0,0 to 9,9) CLEARED: gas marked; valid until 604800.001s
    T2 r1 (0,0 to 9,9) NOT CLEARED: waiting for gas; the run was cut off at 60.021s

    """
  expect_statuses(input, statuses, exit_code: 1)
}

fn cut_short_at(line: Int) -> CommandResult {
  reason = "no line break at the end, so the scenario may have been cut short"
  CommandResult { exit_code: 2, stderr: "dig-tickets: line {line}: {reason}\n" }
}

test "a redraw that has lost its last digit doesn't clear the wrong boundary" {
  input = "owner gas\nline gas 0,5 50,5\nat 0s open T1 0,0 9,9 gas\nat 1m redraw T1 0,0 30,1"
  expect run_tool("run -", input) == cut_short_at(4)
}

test "a comment that ends at CR was cut short, which is said before any bad line" {
  input = "owner gas\r\nat 0s open T1 0,0 9,9 water\r\n# The dig is wider now.\r"
  expect run_tool("sweep - --seeds 2", input) == cut_short_at(3)
}

// It has a byte order mark, a character of three bytes, a blank line and both kinds of line break.
const whole: Text = "\u{feff}# 9 \u{2264} 10\r\nowner gas\n\nat 0s open T1 0,0 9,10 gas\r\n"

test "wherever a scenario is cut within a line, it's refused with that line's number" {
  with_tool(() => {
    var line = 1
    for at, byte in whole.bytes {
      if byte == '\n' {
        line += 1
        continue
      }

      write_file("cut", whole.bytes[..=at])
      expect run_command("run cut") == cut_short_at(line)
      expect run_command("sweep - --seeds 1", input: whole.bytes[..=at]) == cut_short_at(line)
    }
  })
}
