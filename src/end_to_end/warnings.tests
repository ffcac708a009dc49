// The warning about owners that a ticket doesn't list, and the exit code that comes with it.
import server/scenarios
import ../main { expect_statuses, expect_totals, run_tool }

with scenarios

test "a status line warns of unlisted owners whose lines touch the latest boundary" {
  input = """
    owner power
    owner gas
    owner water
    line gas 20,-50 20,50
    line gas 5,-50 5,50
    line power 30,10 60,40
    at 0s open T1 0,0 30,10 water
    at 0s open T2 0,0 30,10 water
    at 0s open T3 0,0 29,10 water
    at 1s redraw T2 6,0 19,10
    at 1s redraw T3 0,0 29,10 gas
    at 20s crash collector
    at 21s open T4 40,20 45,25 gas

    """
  statuses = """
    T1 r1 (0,0 to 30,10) CLEARED: water free; WARNING: unlisted owners have lines here: power, gas
    T2 r2 (6,0 to 19,10) CLEARED: water free
    T3 r2 (0,0 to 29,10) CLEARED: gas marked, water free
    T4 r1 (40,20 to 45,25) NOT CLEARED: not filed; the collector is down; WARNING: unlisted owners have lines here: power

    """
  expect_statuses(input, statuses, exit_code: 1)
}

test "a warning makes the exit code 5, though every ticket cleared" {
  input = """
    owner gas
    owner water
    line gas 5,-5 5,50
    at 0s open T1 0,0 9,9 water
    at 0s open T2 20,0 29,9 water

    """
  statuses = """
    T1 r1 (0,0 to 9,9) CLEARED: water free; WARNING: unlisted owners have lines here: gas
    T2 r1 (20,0 to 29,9) CLEARED: water free

    """
  expect_statuses(input, statuses, exit_code: 5)
}

test "listing the owner, moving the dig or cancelling brings the exit code back to 0" {
  input = """
    owner gas
    owner water
    line gas 5,-5 5,50
    at 0s open T1 0,0 9,9 water
    at 0s open T2 0,0 9,9 water
    at 0s open T3 0,0 9,9 water
    at 1s redraw T1 0,0 9,9 gas
    at 1s redraw T2 6,0 9,9
    at 1s cancel T3

    """.replace("\n", "\r\n")
  statuses = """
    T1 r2 (0,0 to 9,9) CLEARED: gas marked, water free
    T2 r2 (6,0 to 9,9) CLEARED: water free
    T3 r1 (0,0 to 9,9) CANCELLED

    """
  expect_statuses(input, statuses)
  expect run_tool("sweep - --seeds 3", input).exit_code == 0
}

test "a warning leaves the exit code at 1 if a ticket isn't cleared" {
  input = "owner gas\nowner water\nline gas 5,-5 5,50\nat 0s open T1 0,0 9,9 water\nat 5ms end\n"
  ended = run_tool(each("run -", "sweep - --seeds 3"), input)
  expect ended.exit_code == 1 and ended.stdout.contains("WARNING")
}

test "a sweep ends with a warning for a ticket that leaves an owner out" {
  input = """
    owner gas
    owner water
    line gas 20,-50 20,50
    at 0s open T2 0,0 30,10 water
    at 0s open T1 0,0 10,10 water

    """
  totals = """
    runs that cleared every ticket: 3 of 3
    latest clearance: 0.020s, with seed 1
    messages: 12 sent, 0 repeated, 0 dropped
    crashes: 0
    late answers ignored: 0
    rules broken: 0
    T2 WARNING: unlisted owners have lines here: gas

    """
  expect_totals(input, totals, seeds: 3, exit_code: 5)
}

test "a sweep warns of each ticket's latest boundary, in the order opened" {
  input = """
    owner power
    owner gas
    owner water
    line gas 5,-5 5,50
    line power 0,9 9,9
    at 0s open T2 20,0 29,9 water
    at 0s open T1 0,0 9,9 water
    at 0s open T3 0,0 9,9 water
    at 1s renew T1
    at 1s redraw T3 6,0 9,8
    at 2s redraw T2 0,0 9,8

    """
  totals = """
    runs that cleared every ticket: 2 of 2
    latest clearance: 2.020s, with seed 1
    messages: 24 sent, 0 repeated, 0 dropped
    crashes: 0
    late answers ignored: 0
    rules broken: 0
    T2 WARNING: unlisted owners have lines here: gas
    T1 WARNING: unlisted owners have lines here: power, gas

    """
  expect_totals(input, totals, seeds: 2, exit_code: 5)
}
