// Plays one scenario with many seeds, and adds up what happened.
import ./audit { Breach }
import ./events { Event }
import ./messages { Time }
import ./scenario { Scenario }
import ./simulation

pub type SeedCount = Int where it >= 1

pub data Totals {
  runs: Int = 0,
  uncleared_seeds: List<Int> = [],      // The runs that left some ticket not cleared.
  breaches: List<(Int, Breach)> = [],   // Each comes with its seed.
  last_clearance: (Time, Int)? = none,  // The latest in any run, and that run's seed.
  sent: Int = 0,
  dropped: Int = 0,
  repeated: Int = 0,
  crashes: Int = 0,
  late_answers: Int = 0,
}

// Plays seeds 1 to `seeds`.
pub fn run(scenario: Scenario, seeds: SeedCount) -> Totals {
  var totals = Totals {}
  for seed in 1..=seeds {
    outcome = simulation.run(scenario, seed, (at, event) => totals.count(seed, at, event))
    totals.runs += 1
    if not outcome.is_all_cleared() { totals.uncleared_seeds.push(seed) }
    for breach in outcome.breaches { totals.breaches.push((seed, breach)) }
  }

  totals
}

fn Totals.count(edit self, seed: Int, at: Time, event: Event) {
  match event {
    :sent(_, _) => @sent += 1
    :dropped(_) => @dropped += 1
    :repeated(_, _) => @repeated += 1
    :crashed(_) => @crashes += 1
    :refused(_, :not_current) => @late_answers += 1
    :cleared(_) => {
      if @last_clearance is some((latest, _)) and at <= latest { return }
      @last_clearance = (at, seed)
    }
    else => {}
  }
}
