// How a revision expires, and how a ticket is renewed or cancelled.
import server/scenarios
import ../main { expect_statuses, expect_trace }

with scenarios

test "a revision expires whether it's waiting, cleared or not yet filed" {
  input = """
    valid 2020ms
    owner water
    owner gas marking 2s
    line gas 5,-50 5,50
    at 0s open T1 0,0 9,9 water gas
    at 3s open T2 20,0 29,9 gas
    at 4s crash collector
    at 4s open T3 20,0 29,9 water gas
    at 10s restart collector

    """
  trace = """
       0.000s  collector  files T1 r1 (0,0 to 9,9) for water, gas
       0.000s  collector  asks water about T1 r1
       0.000s  collector  asks gas about T1 r1
       0.010s  water      finds T1 r1 free
       0.010s  water      sends T1 r1 free
       0.010s  gas        starts marking for T1 r1
       0.020s  collector  counts T1 r1 free from water
       1.000s  collector  asks gas about T1 r1
       2.010s  gas        finds T1 r1 marked
       2.010s  gas        sends T1 r1 marked
       2.020s  excavator  sees T1 r1 EXPIRE
       2.020s  collector  ignores T1 r1 marked from gas: it has expired
       3.000s  collector  files T2 r1 (20,0 to 29,9) for gas
       3.000s  collector  asks gas about T2 r1
       3.010s  gas        finds T2 r1 free
       3.010s  gas        sends T2 r1 free
       3.020s  collector  counts T2 r1 free from gas
       3.020s  collector  CLEARS T2 r1
       4.000s  collector  crashes
       4.000s  excavator  waits for the collector, to file T3 (20,0 to 29,9)
       5.020s  excavator  sees T2 r1 EXPIRE
       6.020s  excavator  sees T3 r1 EXPIRE
      10.000s  collector  restarts
      10.000s  collector  files T3 r1 (20,0 to 29,9) for water, gas

    T1 r1 (0,0 to 9,9) NOT CLEARED: expired at 2.020s; no answer from gas
    T2 r1 (20,0 to 29,9) NOT CLEARED: expired at 5.020s
    T3 r1 (20,0 to 29,9) NOT CLEARED: expired at 6.020s; no answer from water, gas

    """
  expect_trace(input, trace, exit_code: 1)
}

test "while the collector is down, a clearance stands until the instant that it expires" {
  input = """
    owner gas
    at 0s open T1 0,0 9,9 gas
    at 1ms open T2 0,0 9,9 gas
    at 1ms open T3 0,0 9,9 gas
    at 30s crash collector
    at 40s renew T1
    at 40s renew T2
    at 40s cancel T3
    at 60s end
    valid 1m

    """
  statuses = """
    T1 r2 (0,0 to 9,9) NOT CLEARED: not filed; the collector is down
    T2 r1 (0,0 to 9,9) CLEARED: gas free; valid until 60.001s; renewal r2: not filed; the collector is down
    T3 r1 (0,0 to 9,9) CANCELLED

    """
  expect_statuses(input, statuses, exit_code: 1)
}

test "a clearance stands through a renewal, until it expires or the renewal clears" {
  input = """
    valid 60s
    owner gas marking 2s
    line gas 5,-50 5,50
    at 0s open T1 0,0 9,9 gas
    at 50s renew T1
    at 109s renew T1
    at 120s end

    """
  trace = """
       0.000s  collector  files T1 r1 (0,0 to 9,9) for gas
       0.000s  collector  asks gas about T1 r1
       0.010s  gas        starts marking for T1 r1
       1.000s  collector  asks gas about T1 r1
       2.010s  gas        finds T1 r1 marked
       2.010s  gas        sends T1 r1 marked
       2.020s  collector  counts T1 r1 marked from gas
       2.020s  collector  CLEARS T1 r1
      50.000s  collector  files T1 r2 (0,0 to 9,9) for gas
      50.000s  collector  asks gas about T1 r2
      50.010s  gas        starts marking for T1 r2
      51.000s  collector  asks gas about T1 r2
      52.010s  gas        finds T1 r2 marked
      52.010s  gas        sends T1 r2 marked
      52.020s  collector  counts T1 r2 marked from gas
      52.020s  collector  CLEARS T1 r2
     109.000s  collector  files T1 r3 (0,0 to 9,9) for gas
     109.000s  collector  asks gas about T1 r3
     109.010s  gas        starts marking for T1 r3
     110.000s  excavator  sees T1 r2 EXPIRE
     110.000s  collector  asks gas about T1 r3
     111.010s  gas        finds T1 r3 marked
     111.010s  gas        sends T1 r3 marked
     111.020s  collector  counts T1 r3 marked from gas
     111.020s  collector  CLEARS T1 r3

    T1 r3 (0,0 to 9,9) CLEARED: gas marked; valid until 169.000s

    """
  expect_trace(input, trace)
}

test "a pending renewal and a cancelled ticket leave the exit code at 0" {
  input = """
    owner gas marking 2s
    line gas 5,-50 5,50
    at 0s open T1 0,0 9,9 gas
    at 0s open T2 0,0 9,9 gas
    at 10s renew T1
    at 10s cancel T2
    at 10.98s open T3 20,0 29,9 gas
    at 11s end

    """
  statuses = """
    T1 r1 (0,0 to 9,9) CLEARED: gas marked; renewal r2: waiting for gas; the run was cut off at 11.000s
    T2 r1 (0,0 to 9,9) CANCELLED
    T3 r1 (20,0 to 29,9) CLEARED: gas free

    """
  expect_statuses(input, statuses)
}

test "a cancellation waits for the collector, and withdraws what a renewal kept" {
  input = """
    owner gas marking 2s
    line gas 5,-50 5,50
    at 0s open T1 0,0 9,9 gas
    at 10s renew T1
    at 10.5s crash collector
    at 11s cancel T1
    at 12s restart collector

    """
  trace = """
       0.000s  collector  files T1 r1 (0,0 to 9,9) for gas
       0.000s  collector  asks gas about T1 r1
       0.010s  gas        starts marking for T1 r1
       1.000s  collector  asks gas about T1 r1
       2.010s  gas        finds T1 r1 marked
       2.010s  gas        sends T1 r1 marked
       2.020s  collector  counts T1 r1 marked from gas
       2.020s  collector  CLEARS T1 r1
      10.000s  collector  files T1 r2 (0,0 to 9,9) for gas
      10.000s  collector  asks gas about T1 r2
      10.010s  gas        starts marking for T1 r2
      10.500s  collector  crashes
      11.000s  excavator  waits for the collector, to cancel T1
      12.000s  collector  restarts
      12.000s  collector  WITHDRAWS the clearance of T1 r1
      12.000s  collector  CANCELS T1
      12.010s  gas        finds T1 r2 marked
      12.010s  gas        sends T1 r2 marked
      12.020s  collector  ignores T1 r2 marked from gas: the ticket is cancelled

    T1 r2 (0,0 to 9,9) CANCELLED

    """
  expect_trace(input, trace, exit_code: 1)
}

test "a month-long job's tickets are expired, being renewed, redrawn or cancelled" {
  input = """
    valid 28d
    owner gas marking 2d
    owner water
    owner power
    line gas 5,-50 5,50
    line power 0,20 9,20
    at 0s open OLD 0,15 9,25 water gas
    at 5d open LONG 0,0 9,20 gas water
    at 5d open MOVED 0,0 9,9 gas water
    at 5d open OFF 0,0 9,20 water
    at 25d crash gas
    at 26d renew LONG
    at 26d renew MOVED
    at 27d crash collector
    at 27d1h restart collector
    at 28d renew LONG
    at 28d redraw MOVED 0,0 9,9
    at 28d renew MOVED
    at 29d cancel OFF
    at 30d end

    """
  statuses = """
    OLD r1 (0,15 to 9,25) NOT CLEARED: expired at 2419200.000s; WARNING: unlisted owners have lines here: power
    LONG r1 (0,0 to 9,20) CLEARED: gas marked, water free; valid until 2851200.000s; renewal r3: waiting for gas (down); WARNING: unlisted owners have lines here: power
    MOVED r4 (0,0 to 9,9) NOT CLEARED: waiting for gas (down)
    OFF r1 (0,0 to 9,20) CANCELLED

    """
  expect_statuses(input, statuses, exit_code: 1)
}
