// A redraw withdraws any clearance, keeps every owner, and makes earlier answers late.
import server/scenarios { CommandResult }
import ../main { expect_statuses, expect_trace, run_tool }

with scenarios

const late_answer_trace: [u8] = embed "../../test/late-answer.out"

test "the trace shows a late answer being ignored" {
  expect run_tool("run late") == CommandResult { stdout: late_answer_trace.utf8_lossy() }
}

test "the trace shows a clearance being withdrawn, and the messages that are lost" {
  input = """
    owner gas
    at 0s open T1 0,0 1,1 gas
    at 1s crash collector
    at 1s crash gas
    at 2s redraw T1 0,0 2,2
    at 3s restart collector
    at 4s network drop 100% repeat 100%
    at 5s settle
    at 5s restart gas

    """
  trace = """
       0.000s  collector  files T1 r1 (0,0 to 1,1) for gas
       0.000s  collector  asks gas about T1 r1
       0.010s  gas        finds T1 r1 free
       0.010s  gas        sends T1 r1 free
       0.020s  collector  counts T1 r1 free from gas
       0.020s  collector  CLEARS T1 r1
       1.000s  collector  crashes
       1.000s  gas        crashes
       2.000s  excavator  waits for the collector, to file T1 (0,0 to 2,2)
       3.000s  collector  restarts
       3.000s  collector  WITHDRAWS the clearance of T1 r1
       3.000s  collector  files T1 r2 (0,0 to 2,2) for gas
       3.000s  collector  asks gas about T1 r2
       3.010s  network    loses T1 r2 to gas: the receiver is down
       4.000s  collector  asks gas about T1 r2
       4.000s  network    repeats T1 r2 to gas
       4.000s  network    drops T1 r2 to gas
       4.000s  network    drops T1 r2 to gas
       5.000s  network    settles
       5.000s  gas        restarts
       6.000s  collector  asks gas about T1 r2
       6.010s  gas        finds T1 r2 free
       6.010s  gas        sends T1 r2 free
       6.020s  collector  counts T1 r2 free from gas
       6.020s  collector  CLEARS T1 r2

    T1 r2 (0,0 to 2,2) CLEARED: gas free

    """
  expect_trace(input, trace)
}

test "a redraw that names water still waits for gas to mark its main" {
  input = """
    owner gas
    owner water
    line gas 20,-50 20,50
    at 0s open T1 0,0 30,10 gas
    at 1s redraw T1 0,0 40,10 water

    """
  trace = """
       0.000s  collector  files T1 r1 (0,0 to 30,10) for gas
       0.000s  collector  asks gas about T1 r1
       0.010s  gas        starts marking for T1 r1
       1.000s  collector  files T1 r2 (0,0 to 40,10) for gas, water
       1.000s  collector  asks gas about T1 r2
       1.000s  collector  asks water about T1 r2
       1.010s  gas        starts marking for T1 r2
       1.010s  water      finds T1 r2 free
       1.010s  water      sends T1 r2 free
       1.020s  collector  counts T1 r2 free from water
       2.000s  collector  asks gas about T1 r2
       4.000s  collector  asks gas about T1 r2
       6.010s  gas        finds T1 r2 marked
       6.010s  gas        sends T1 r2 marked
       6.020s  collector  counts T1 r2 marked from gas
       6.020s  collector  CLEARS T1 r2

    T1 r2 (0,0 to 40,10) CLEARED: gas marked, water free

    """
  expect_trace(input, trace)
}

test "a redraw can't clear a ticket by leaving out an owner who is down" {
  input = """
    owner gas
    owner water
    line gas 20,-50 20,50
    at 0s crash gas
    at 0s open T1 0,0 30,10 gas water
    at 1s redraw T1 0,0 30,10 water

    """
  statuses = """
    T1 r2 (0,0 to 30,10) NOT CLEARED: waiting for gas (down)

    """
  expect_statuses(input, statuses, exit_code: 1)
}

test "an owner ignores a late notice, even after a crash" {
  input = """
    owner gas
    at 0s link gas delay 900ms
    at 0s open T1 0,0 9,9 gas
    at 100ms settle
    at 100ms redraw T1 0,0 5,5
    at 200ms crash gas
    at 300ms restart gas

    """
  trace = """
       0.000s  collector  files T1 r1 (0,0 to 9,9) for gas
       0.000s  collector  asks gas about T1 r1
       0.100s  network    settles
       0.100s  collector  files T1 r2 (0,0 to 5,5) for gas
       0.100s  collector  asks gas about T1 r2
       0.110s  gas        finds T1 r2 free
       0.110s  gas        sends T1 r2 free
       0.120s  collector  counts T1 r2 free from gas
       0.120s  collector  CLEARS T1 r2
       0.200s  gas        crashes
       0.300s  gas        restarts
       0.900s  gas        ignores T1 r1: it has seen a newer revision

    T1 r2 (0,0 to 5,5) CLEARED: gas free

    """
  expect_trace(input, trace)
}
