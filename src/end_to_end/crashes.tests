// What a crash loses and keeps, and what becomes of the requests that wait for the collector.
import server/scenarios
import ../main { expect_trace }

with scenarios

test "redraws that wait for the collector add their owners in order" {
  input = """
    owner gas
    owner water
    owner power
    at 0s crash collector
    at 0s open T1 0,0 5,5 water
    at 1s redraw T1 0,0 6,6 power
    at 2s redraw T1 0,0 7,7 gas water
    at 3s restart collector

    """
  trace = """
       0.000s  collector  crashes
       0.000s  excavator  waits for the collector, to file T1 (0,0 to 5,5)
       1.000s  excavator  waits for the collector, to file T1 (0,0 to 6,6)
       2.000s  excavator  waits for the collector, to file T1 (0,0 to 7,7)
       3.000s  collector  restarts
       3.000s  collector  files T1 r1 (0,0 to 5,5) for water
       3.000s  collector  files T1 r2 (0,0 to 6,6) for water, power
       3.000s  collector  files T1 r3 (0,0 to 7,7) for water, power, gas
       3.000s  collector  asks water about T1 r3
       3.000s  collector  asks power about T1 r3
       3.000s  collector  asks gas about T1 r3
       3.010s  water      finds T1 r3 free
       3.010s  water      sends T1 r3 free
       3.010s  power      finds T1 r3 free
       3.010s  power      sends T1 r3 free
       3.010s  gas        finds T1 r3 free
       3.010s  gas        sends T1 r3 free
       3.020s  collector  counts T1 r3 free from water
       3.020s  collector  counts T1 r3 free from power
       3.020s  collector  counts T1 r3 free from gas
       3.020s  collector  CLEARS T1 r3

    T1 r3 (0,0 to 7,7) CLEARED: gas free, power free, water free

    """
  expect_trace(input, trace)
}

test "a restart takes the tickets in the order opened, and passes over finished ones" {
  input = """
    owner gas
    owner water
    at 0s crash water
    at 0s open T1 0,0 9,9 gas
    at 0s open T2 0,0 9,9 water
    at 0s open T3 0,0 9,9 gas
    at 0s open T4 0,0 9,9 gas
    at 500ms crash collector
    at 600ms open T5 0,0 9,9 gas
    at 600ms cancel T4
    at 600ms renew T1
    at 700ms crash gas
    at 800ms restart gas
    at 800ms restart water
    at 900ms restart collector
    at 2s crash collector
    at 3s restart collector

    """
  trace = """
       0.000s  water      crashes
       0.000s  collector  files T1 r1 (0,0 to 9,9) for gas
       0.000s  collector  asks gas about T1 r1
       0.000s  collector  files T2 r1 (0,0 to 9,9) for water
       0.000s  collector  asks water about T2 r1
       0.000s  collector  files T3 r1 (0,0 to 9,9) for gas
       0.000s  collector  asks gas about T3 r1
       0.000s  collector  files T4 r1 (0,0 to 9,9) for gas
       0.000s  collector  asks gas about T4 r1
       0.010s  gas        finds T1 r1 free
       0.010s  gas        sends T1 r1 free
       0.010s  network    loses T2 r1 to water: the receiver is down
       0.010s  gas        finds T3 r1 free
       0.010s  gas        sends T3 r1 free
       0.010s  gas        finds T4 r1 free
       0.010s  gas        sends T4 r1 free
       0.020s  collector  counts T1 r1 free from gas
       0.020s  collector  CLEARS T1 r1
       0.020s  collector  counts T3 r1 free from gas
       0.020s  collector  CLEARS T3 r1
       0.020s  collector  counts T4 r1 free from gas
       0.020s  collector  CLEARS T4 r1
       0.500s  collector  crashes
       0.600s  excavator  waits for the collector, to file T5 (0,0 to 9,9)
       0.600s  excavator  waits for the collector, to cancel T4
       0.600s  excavator  waits for the collector, to file T1 (0,0 to 9,9)
       0.700s  gas        crashes
       0.800s  gas        restarts
       0.800s  water      restarts
       0.900s  collector  restarts
       0.900s  collector  files T1 r2 (0,0 to 9,9) for gas
       0.900s  collector  asks gas about T1 r2
       0.900s  collector  asks water about T2 r1
       0.900s  collector  WITHDRAWS the clearance of T4 r1
       0.900s  collector  CANCELS T4
       0.900s  collector  files T5 r1 (0,0 to 9,9) for gas
       0.900s  collector  asks gas about T5 r1
       0.910s  gas        finds T1 r2 free
       0.910s  gas        sends T1 r2 free
       0.910s  water      finds T2 r1 free
       0.910s  water      sends T2 r1 free
       0.910s  gas        finds T5 r1 free
       0.910s  gas        sends T5 r1 free
       0.920s  collector  counts T1 r2 free from gas
       0.920s  collector  CLEARS T1 r2
       0.920s  collector  counts T2 r1 free from water
       0.920s  collector  CLEARS T2 r1
       0.920s  collector  counts T5 r1 free from gas
       0.920s  collector  CLEARS T5 r1
       2.000s  collector  crashes
       3.000s  collector  restarts

    T1 r2 (0,0 to 9,9) CLEARED: gas free
    T2 r1 (0,0 to 9,9) CLEARED: water free
    T3 r1 (0,0 to 9,9) CLEARED: gas free
    T4 r1 (0,0 to 9,9) CANCELLED
    T5 r1 (0,0 to 9,9) CLEARED: gas free

    """
  expect_trace(input, trace)
}

test "a renewal or a cancellation reaches a ticket that an earlier restart was done with" {
  input = """
    owner gas
    at 0s open T1 0,0 9,9 gas
    at 0s open T2 0,0 9,9 gas
    at 1s crash collector
    at 2s restart collector
    at 3s crash collector
    at 4s renew T2
    at 4s cancel T1
    at 5s restart collector

    """
  trace = """
       0.000s  collector  files T1 r1 (0,0 to 9,9) for gas
       0.000s  collector  asks gas about T1 r1
       0.000s  collector  files T2 r1 (0,0 to 9,9) for gas
       0.000s  collector  asks gas about T2 r1
       0.010s  gas        finds T1 r1 free
       0.010s  gas        sends T1 r1 free
       0.010s  gas        finds T2 r1 free
       0.010s  gas        sends T2 r1 free
       0.020s  collector  counts T1 r1 free from gas
       0.020s  collector  CLEARS T1 r1
       0.020s  collector  counts T2 r1 free from gas
       0.020s  collector  CLEARS T2 r1
       1.000s  collector  crashes
       2.000s  collector  restarts
       3.000s  collector  crashes
       4.000s  excavator  waits for the collector, to file T2 (0,0 to 9,9)
       4.000s  excavator  waits for the collector, to cancel T1
       5.000s  collector  restarts
       5.000s  collector  WITHDRAWS the clearance of T1 r1
       5.000s  collector  CANCELS T1
       5.000s  collector  files T2 r2 (0,0 to 9,9) for gas
       5.000s  collector  asks gas about T2 r2
       5.010s  gas        finds T2 r2 free
       5.010s  gas        sends T2 r2 free
       5.020s  collector  counts T2 r2 free from gas
       5.020s  collector  CLEARS T2 r2

    T1 r1 (0,0 to 9,9) CANCELLED
    T2 r2 (0,0 to 9,9) CLEARED: gas free

    """
  expect_trace(input, trace)
}
