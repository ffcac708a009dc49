// When an owner marks its lines, and when it finds the boundary free.
import server/scenarios { CommandResult, run_command, write_file }
import ../main { expect_trace, with_tool }

with scenarios

test "marking starts afresh after a crash, and again for a renewal" {
  input = """
    owner gas marking 2s
    line gas 5,-50 5,50
    at 0s open T1 0,0 9,9 gas
    at 1.5s crash gas
    at 1.6s restart gas
    at 10s renew T1

    """
  trace = """
       0.000s  collector  files T1 r1 (0,0 to 9,9) for gas
       0.000s  collector  asks gas about T1 r1
       0.010s  gas        starts marking for T1 r1
       1.000s  collector  asks gas about T1 r1
       1.500s  gas        crashes
       1.600s  gas        restarts
       3.000s  collector  asks gas about T1 r1
       3.010s  gas        starts marking for T1 r1
       5.010s  gas        finds T1 r1 marked
       5.010s  gas        sends T1 r1 marked
       5.020s  collector  counts T1 r1 marked from gas
       5.020s  collector  CLEARS T1 r1
      10.000s  collector  files T1 r2 (0,0 to 9,9) for gas
      10.000s  collector  asks gas about T1 r2
      10.010s  gas        starts marking for T1 r2
      11.000s  collector  asks gas about T1 r2
      12.010s  gas        finds T1 r2 marked
      12.010s  gas        sends T1 r2 marked
      12.020s  collector  counts T1 r2 marked from gas
      12.020s  collector  CLEARS T1 r2

    T1 r2 (0,0 to 9,9) CLEARED: gas marked

    """
  expect_trace(input, trace)
}

test "a line that grazes a boundary or a single point is marked, even at the edge of the map" {
  input = """
    owner gas
    line gas -1000000000,-1000000000 1000000000,1000000000
    at 0s open GRAZED 999999999,0 1000000000,999999999 gas
    at 0s open MISSED 999999999,0 1000000000,999999998 gas
    at 0s open POINT -7,-7 -7,-7 gas

    """
  statuses = """
    GRAZED r1 (999999999,0 to 1000000000,999999999) CLEARED: gas marked
    MISSED r1 (999999999,0 to 1000000000,999999998) CLEARED: gas free
    POINT r1 (-7,-7 to -7,-7) CLEARED: gas marked

    """
  with_tool(() => {
    write_file("site.txt", input)
    expect run_command("run site.txt -q") == CommandResult { stdout: statuses }
  })
}
