import ./cluster { Cluster }
import ./report

fn run_with(breaches: [Breach]) -> Outcome {
  Outcome { cluster: Cluster.new([], none), breaches, time_limit: 5m, left_down: Set() }
}

// The real nodes break no rule, so this makes up the runs.
test "every breach is reported with its seed" {
  var totals = Totals {}
  early = Breach { ticket: "T1", rule: :cleared_too_soon }
  stuck = Breach { ticket: "T2", rule: :never_cleared }
  totals.add(1, run_with([early, stuck]))
  totals.add(2, run_with([]))
  totals.add(3, run_with([early]))
  expect report.sweep_summary(totals).ends_with("""
    rules broken: 3
    seed 1: RULE BROKEN for T1: it was cleared before every owner had answered the latest request
    seed 1: RULE BROKEN for T2: it never cleared, though the network settled and its owners were up
    seed 3: RULE BROKEN for T1: it was cleared before every owner had answered the latest request

    """)
}
