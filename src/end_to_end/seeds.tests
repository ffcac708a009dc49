// What a seed decides, and how a sweep adds up the runs of many seeds.
import server/scenarios { CommandResult }
import ../main { expect_totals, run_tool }

with scenarios

test "a sweep adds up its runs" {
  totals = """
    runs that cleared every ticket: 3 of 3
    latest clearance: 4.520s, with seed 1
    messages: 18 sent, 0 repeated, 0 dropped
    crashes: 3
    late answers ignored: 3
    rules broken: 0

    """
  expect run_tool("sweep late --seeds 3") == CommandResult { stdout: totals }
}

test "a sweep names a seed that leaves a ticket waiting" {
  input = "owner gas\nat 0s network drop 100% repeat 100%\nat 0s open T1 0,0 1,1 gas\n"
  totals = """
    runs that cleared every ticket: 0 of 1
    first that didn't: seed 1
    messages: 15 sent, 15 repeated, 30 dropped
    crashes: 0
    late answers ignored: 0
    rules broken: 0

    """
  expect_totals(input, totals, seeds: 1, exit_code: 1)
}

test "the seed that a sweep names plays that same run again" {
  input = "owner gas\nat 0s network drop 50%\nat 0s open T1 0,0 1,1 gas\n"
  totals = run_tool("sweep - --seeds 500", input).stdout
  (_, some(rest)) = totals.cut_text("first that didn't: seed ") else panic("some run fails")
  seed = rest.lines()[0].to_int() else panic("a seed is a number")
  expect run_tool("run - --quiet --seed {seed}", input).exit_code == 1
  expect seed > 1 and run_tool("run - --quiet --seed {seed - 1}", input).exit_code == 0
}

test "a sweep leaves a cancelled ticket out of its cleared runs, late answers and warnings" {
  input = """
    valid 1h
    owner water
    owner gas marking 2s
    line gas 5,-50 5,50
    line water 0,5 9,5
    at 0s open T1 0,0 9,9 gas
    at 0s open T2 20,0 29,9 water
    at 500ms cancel T1
    at 10s renew T2

    """
  totals = """
    runs that cleared every ticket: 3 of 3
    latest clearance: 10.020s, with seed 1
    messages: 18 sent, 0 repeated, 0 dropped
    crashes: 0
    late answers ignored: 0
    rules broken: 0

    """
  expect_totals(input, totals, seeds: 3)
}

test "a sweep doesn't count a run as cleared if every ticket is cancelled" {
  input = """
    owner gas
    at 0s open T1 0,0 9,9 gas
    at 1s cancel T1

    """
  totals = """
    runs that cleared every ticket: 0 of 1
    first that didn't: seed 1
    latest clearance: 0.020s, with seed 1
    messages: 2 sent, 0 repeated, 0 dropped
    crashes: 0
    late answers ignored: 0
    rules broken: 0

    """
  expect_totals(input, totals, seeds: 1, exit_code: 1)
}

// This changes if the simulation draws its chances in another order.
test "a seed keeps giving the run that it always has" {
  input = """
    owner gas marking 1s
    line gas 20,-50 20,50
    at 0s network drop 30% repeat 30% delay 10ms..900ms
    at 0s crashes every 1s..2s for 100ms..600ms
    at 0s open T1 0,0 9,9 gas
    at 1s redraw T1 0,0 30,9
    at 4s settle

    """
  trace = """
       0.000s  collector  files T1 r1 (0,0 to 9,9) for gas
       0.000s  collector  asks gas about T1 r1
       0.000s  network    repeats T1 r1 to gas
       0.787s  gas        finds T1 r1 free
       0.787s  gas        sends T1 r1 free
       0.787s  network    repeats T1 r1 free from gas
       0.787s  network    drops T1 r1 free from gas
       0.884s  gas        sends T1 r1 free
       0.932s  collector  counts T1 r1 free from gas
       0.932s  collector  CLEARS T1 r1
       1.000s  collector  WITHDRAWS the clearance of T1 r1
       1.000s  collector  files T1 r2 (0,0 to 30,9) for gas
       1.000s  collector  asks gas about T1 r2
       1.509s  gas        starts marking for T1 r2
       1.701s  collector  crashes
       1.730s  network    loses T1 r1 free from gas: the receiver is down
       2.034s  collector  restarts
       2.034s  collector  asks gas about T1 r2
       2.034s  network    repeats T1 r2 to gas
       2.034s  network    drops T1 r2 to gas
       2.509s  gas        finds T1 r2 marked
       2.509s  gas        sends T1 r2 marked
       2.509s  network    repeats T1 r2 marked from gas
       2.509s  network    drops T1 r2 marked from gas
       2.633s  collector  counts T1 r2 marked from gas
       2.633s  collector  CLEARS T1 r2
       2.638s  gas        sends T1 r2 marked
       2.638s  network    drops T1 r2 marked from gas
       2.857s  collector  crashes
       3.000s  collector  restarts
       3.994s  gas        crashes
       4.000s  network    settles
       4.587s  gas        restarts

    T1 r2 (0,0 to 30,9) CLEARED: gas marked

    """
  expect run_tool("run - --seed 7", input) == CommandResult { stdout: trace }
}
