// What a seed decides, and how a sweep adds up the runs of many seeds.
import server/scenarios { CommandResult }
import ../main { expect_totals, run_tool }

with scenarios

test "a sweep adds up its runs" {
  totals = """
    runs that cleared every ticket: 3 of 3
    latest clearance: 4.520s, with seed 1
    messages: 18 sent, 0 repeated, 0 dropped
    crashes: 3
    late answers ignored: 3
    rules broken: 0

    """
  expect run_tool("sweep late --seeds 3") == CommandResult { stdout: totals }
}

test "a sweep names a seed that leaves a ticket waiting" {
  input = "owner gas\nat 0s network drop 100% repeat 100%\nat 0s open T1 0,0 1,1 gas\n"
  totals = """
    runs that cleared every ticket: 0 of 1
    first that didn't: seed 1
    messages: 15 sent, 15 repeated, 30 dropped
    crashes: 0
    late answers ignored: 0
    rules broken: 0

    """
  expect_totals(input, totals, seeds: 1, exit_code: 1)
}

test "the seed that a sweep names plays that same run again" {
  input = "owner gas\nat 0s network drop 50%\nat 0s open T1 0,0 1,1 gas\n"
  totals = run_tool("sweep - --seeds 500", input).stdout
  (_, some(rest)) = totals.cut_text("first that didn't: seed ") else panic("some run fails")
  seed = rest.lines()[0].to_int() else panic("a seed is a number")
  expect run_tool("run - --quiet --seed {seed}", input).exit_code == 1
  expect seed > 1 and run_tool("run - --quiet --seed {seed - 1}", input).exit_code == 0
}

test "a sweep leaves a cancelled ticket out of its cleared runs, late answers and warnings" {
  input = """
    valid 1h
    owner water
    owner gas marking 2s
    line gas 5,-50 5,50
    line water 0,5 9,5
    at 0s open T1 0,0 9,9 gas
    at 0s open T2 20,0 29,9 water
    at 500ms cancel T1
    at 10s renew T2

    """
  totals = """
    runs that cleared every ticket: 3 of 3
    latest clearance: 10.020s, with seed 1
    messages: 18 sent, 0 repeated, 0 dropped
    crashes: 0
    late answers ignored: 0
    rules broken: 0

    """
  expect_totals(input, totals, seeds: 3)
}

test "a sweep doesn't count a run as cleared if every ticket is cancelled" {
  input = """
    owner gas
    at 0s open T1 0,0 9,9 gas
    at 1s cancel T1

    """
  totals = """
    runs that cleared every ticket: 0 of 1
    first that didn't: seed 1
    latest clearance: 0.020s, with seed 1
    messages: 2 sent, 0 repeated, 0 dropped
    crashes: 0
    late answers ignored: 0
    rules broken: 0

    """
  expect_totals(input, totals, seeds: 1, exit_code: 1)
}
