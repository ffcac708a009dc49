// What a status line says that its ticket is waiting for, and whether the run was cut off.
import server/scenarios
import ../main { expect_statuses }

with scenarios

test "a ticket that isn't cleared says what it's waiting for" {
  input = """
    owner gas
    owner water
    at 0s crash water
    at 0s open T1 0,0 1,1 gas
    at 0s open T2 0,0 1,1 gas
    at 0s open T3 0,0 1,1 gas water
    at 1s crash collector
    at 2s redraw T2 0,0 2,2
    at 2s open T4 0,0 1,1 gas

    """
  statuses = """
    T1 r1 (0,0 to 1,1) CLEARED: gas free
    T2 r2 (0,0 to 2,2) NOT CLEARED: not filed; the collector is down
    T3 r1 (0,0 to 1,1) NOT CLEARED: waiting for water (down); the collector is down
    T4 r1 (0,0 to 1,1) NOT CLEARED: not filed; the collector is down

    """
  expect_statuses(input, statuses, exit_code: 1)
}

test "a ticket that only ran out of time says so, before any warning" {
  input = """
    owner gas
    owner water marking 8s
    owner power
    line gas 20,-50 20,50
    at 0s link water drop 100% delay 2s
    at 0s open T1 0,0 30,10 water power
    at 1s crash power
    at 2s open T2 0,0 10,10 water power
    at 2s open T3 0,0 30,10 gas

    """
  statuses = """
    T1 r1 (0,0 to 30,10) NOT CLEARED: waiting for water; the run was cut off at 316.000s; WARNING: unlisted owners have lines here: gas
    T2 r1 (0,0 to 10,10) NOT CLEARED: waiting for water, power (down)
    T3 r1 (0,0 to 30,10) CLEARED: gas marked

    """
  expect_statuses(input, statuses, exit_code: 1)
}

test "a node that's down only by chance doesn't hide that time ran out" {
  input = "owner gas\nat 0s open T1 0,0 1,1 gas\nat 0s crashes every 1ms for 10s\n"
  line = "T1 r1 (0,0 to 1,1) NOT CLEARED: waiting for gas (down); the collector is down"
  expect_statuses(input, "{line}; the run was cut off at 335.000s\n", exit_code: 1)
}

test "an owner who is left down after answering doesn't hide that time ran out" {
  input = """
    owner gas
    owner water
    at 0s link water drop 100%
    at 0s open T1 0,0 1,1 gas water
    at 1s crash gas

    """
  statuses = "T1 r1 (0,0 to 1,1) NOT CLEARED: waiting for water; the run was cut off at 306.030s\n"
  expect_statuses(input, statuses, exit_code: 1)
}

test "what's due at the end still happens, and ending sooner breaks no rule" {
  input = "owner gas\nat 0s open T1 0,0 1,1 gas"
  waiting = "T1 r1 (0,0 to 1,1) NOT CLEARED: waiting for gas; the run was cut off at 0.019s\n"
  expect_statuses("{input}\nat 20ms end\n", "T1 r1 (0,0 to 1,1) CLEARED: gas free\n")
  expect_statuses("{input}\nat 19ms end\n", waiting, exit_code: 1)
}

test "a request that's unfiled only by chance was cut off, unless an owner is left down" {
  input = "owner gas\nat 0s crashes every 1ms for 10s\nat 1s open T1 0,0 1,1 gas"
  line = "T1 r1 (0,0 to 1,1) NOT CLEARED: not filed; the collector is down"
  expect_statuses("{input}\nat 2s end\n", "{line}; the run was cut off at 2.000s\n", exit_code: 1)
  expect_statuses("{input}\nat 1s crash gas\nat 2s end\n", "{line}\n", exit_code: 1)
}
