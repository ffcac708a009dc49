// What comes of a phone call to an owner.
import server/scenarios
import ../main { expect_statuses, expect_totals, expect_trace, run_tool }

with scenarios

const failed_link = """
  owner gas marking 2s
  line gas 5,-50 5,50
  owner water
  at 0s open T1 0,0 9,9 gas water
  at 500ms link gas drop 100%
  at 5s phone T1 gas

  """

test "a call clears a ticket whose owner's link has failed" {
  trace = """
       0.000s  collector  files T1 r1 (0,0 to 9,9) for gas, water
       0.000s  collector  asks gas about T1 r1
       0.000s  collector  asks water about T1 r1
       0.010s  gas        starts marking for T1 r1
       0.010s  water      finds T1 r1 free
       0.010s  water      sends T1 r1 free
       0.020s  collector  counts T1 r1 free from water
       1.000s  collector  asks gas about T1 r1
       1.000s  network    drops T1 r1 to gas
       2.010s  gas        finds T1 r1 marked
       2.010s  gas        sends T1 r1 marked
       2.010s  network    drops T1 r1 marked from gas
       3.000s  collector  asks gas about T1 r1
       3.000s  network    drops T1 r1 to gas
       5.000s  collector  phones gas about T1
       5.000s  collector  counts T1 r1 marked from gas
       5.000s  collector  CLEARS T1 r1

    T1 r1 (0,0 to 9,9) CLEARED: gas marked, water free

    """
  expect_trace(failed_link, trace)
}

test "a call isn't among a sweep's messages" {
  totals = """
    runs that cleared every ticket: 2 of 2
    latest clearance: 5.000s, with seed 1
    messages: 12 sent, 0 repeated, 6 dropped
    crashes: 0
    late answers ignored: 0
    rules broken: 0

    """
  expect_totals(failed_link, totals, seeds: 2)
}

test "an answer that's heard by phone is ignored the second time, however it comes" {
  input = """
    owner gas
    owner water
    at 0s link gas delay 400ms
    at 0s link water delay 450ms
    at 0s open T1 0,0 9,9 gas water
    at 100ms phone T1 gas
    at 500ms phone T1 gas
    at 600ms phone T1 gas

    """
  trace = """
       0.000s  collector  files T1 r1 (0,0 to 9,9) for gas, water
       0.000s  collector  asks gas about T1 r1
       0.000s  collector  asks water about T1 r1
       0.100s  collector  phones gas about T1
       0.100s  gas        has no answer for T1
       0.400s  gas        finds T1 r1 free
       0.400s  gas        sends T1 r1 free
       0.450s  water      finds T1 r1 free
       0.450s  water      sends T1 r1 free
       0.500s  collector  phones gas about T1
       0.500s  collector  counts T1 r1 free from gas
       0.600s  collector  phones gas about T1
       0.600s  collector  ignores T1 r1 free from gas: it's counted already
       0.800s  collector  ignores T1 r1 free from gas: it's counted already
       0.900s  collector  counts T1 r1 free from water
       0.900s  collector  CLEARS T1 r1

    T1 r1 (0,0 to 9,9) CLEARED: gas free, water free

    """
  expect_trace(input, trace)
}

test "a call gets nothing while the crew is out or either node is down" {
  input = """
    owner gas marking 2s
    line gas 5,-50 5,50
    at 0s open T1 0,0 9,9 gas
    at 500ms link gas drop 100%
    at 1.5s phone T1 gas
    at 4s crash gas
    at 4.5s phone T1 gas
    at 5s crash collector
    at 5.5s phone T1 gas
    at 6s restart gas
    at 6s restart collector
    at 6.5s phone T1 gas

    """
  trace = """
       0.000s  collector  files T1 r1 (0,0 to 9,9) for gas
       0.000s  collector  asks gas about T1 r1
       0.010s  gas        starts marking for T1 r1
       1.000s  collector  asks gas about T1 r1
       1.000s  network    drops T1 r1 to gas
       1.500s  collector  phones gas about T1
       1.500s  gas        has no answer for T1
       2.010s  gas        finds T1 r1 marked
       2.010s  gas        sends T1 r1 marked
       2.010s  network    drops T1 r1 marked from gas
       3.000s  collector  asks gas about T1 r1
       3.000s  network    drops T1 r1 to gas
       4.000s  gas        crashes
       4.500s  collector  phones gas about T1: no reply
       5.000s  collector  crashes
       5.500s  excavator  can't have gas phoned about T1: the collector is down
       6.000s  gas        restarts
       6.000s  collector  restarts
       6.000s  collector  asks gas about T1 r1
       6.000s  network    drops T1 r1 to gas
       6.500s  collector  phones gas about T1
       6.500s  collector  counts T1 r1 marked from gas
       6.500s  collector  CLEARS T1 r1

    T1 r1 (0,0 to 9,9) CLEARED: gas marked

    """
  expect_trace(input, trace)
}

test "a call counts for just its own ticket, and outlasts the collector's crash" {
  input = """
    valid 28d
    owner gas marking 1d
    owner power marking 2d
    line gas 5,-50 5,50
    line power 15,-50 15,50
    at 0s open T1 20,0 29,9 gas
    at 0s open T2 0,0 9,9 gas
    at 1h redraw T1 0,0 29,9 power
    at 2h link gas drop 100%
    at 1d2h phone T1 gas
    at 1d3h crash collector
    at 1d4h restart collector
    at 3d end

    """
  statuses = """
    T1 r2 (0,0 to 29,9) CLEARED: gas marked, power marked; valid until 2422800.000s
    T2 r1 (0,0 to 9,9) NOT CLEARED: waiting for gas; the run was cut off at 259200.000s

    """
  expect_statuses(input, statuses, exit_code: 1)
}

test "a free answer from before a redraw is a late answer, even by phone" {
  input = """
    owner gas
    line gas 20,-50 20,50
    at 0s open T1 0,0 9,9 gas
    at 1s redraw T1 0,0 29,9
    at 1.5s phone T1 gas
    at 1.5s end

    """
  ending = """
       1.010s  gas        starts marking for T1 r2
       1.500s  collector  phones gas about T1
       1.500s  collector  ignores T1 r1 free from gas: that isn't the current revision

    T1 r2 (0,0 to 29,9) NOT CLEARED: waiting for gas; the run was cut off at 1.500s

    """
  expect run_tool("run -", input).stdout.ends_with(ending)
  expect run_tool("sweep - --seeds 3", input).stdout
    .ends_with("late answers ignored: 3\nrules broken: 0\n")
}

test "a call while the crew marks a wider dig doesn't count the old answer" {
  input = """
    owner gas marking 2s
    line gas 20,-50 20,50
    at 0s open T1 0,0 9,9 gas
    at 1s redraw T1 0,0 30,9
    at 1.5s phone T1 gas
    at 1.6s end

    """
  trace = """
       0.000s  collector  files T1 r1 (0,0 to 9,9) for gas
       0.000s  collector  asks gas about T1 r1
       0.010s  gas        finds T1 r1 free
       0.010s  gas        sends T1 r1 free
       0.020s  collector  counts T1 r1 free from gas
       0.020s  collector  CLEARS T1 r1
       1.000s  collector  WITHDRAWS the clearance of T1 r1
       1.000s  collector  files T1 r2 (0,0 to 30,9) for gas
       1.000s  collector  asks gas about T1 r2
       1.010s  gas        starts marking for T1 r2
       1.500s  collector  phones gas about T1
       1.500s  collector  ignores T1 r1 free from gas: that isn't the current revision

    T1 r2 (0,0 to 30,9) NOT CLEARED: waiting for gas; the run was cut off at 1.600s

    """
  expect_trace(input, trace, exit_code: 1)
}

test "a call at the instant of expiry is ignored" {
  input = """
    valid 3s
    owner gas marking 2s
    line gas 5,-50 5,50
    at 0s open T1 0,0 9,9 gas
    at 500ms link gas drop 100%
    at 3s phone T1 gas

    """
  trace = """
       0.000s  collector  files T1 r1 (0,0 to 9,9) for gas
       0.000s  collector  asks gas about T1 r1
       0.010s  gas        starts marking for T1 r1
       1.000s  collector  asks gas about T1 r1
       1.000s  network    drops T1 r1 to gas
       2.010s  gas        finds T1 r1 marked
       2.010s  gas        sends T1 r1 marked
       2.010s  network    drops T1 r1 marked from gas
       3.000s  excavator  sees T1 r1 EXPIRE
       3.000s  collector  phones gas about T1
       3.000s  collector  ignores T1 r1 marked from gas: it has expired

    T1 r1 (0,0 to 9,9) NOT CLEARED: expired at 3.000s; no answer from gas

    """
  expect_trace(input, trace, exit_code: 1)
}
