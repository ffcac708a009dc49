// Plays one scenario with many seeds, and adds up what happened.
import ./audit { Breach }
import ./events { Event }
import ./messages { Time }
import ./scenario { Scenario }
import ./simulation { Outcome }

pub type SeedCount = Int where it >= 1

pub data Totals {
  runs: Int = 0,
  uncleared_seeds: List<Int> = [],      // The runs that left some ticket not cleared.
  breaches: List<(Int, Breach)> = [],   // Each comes with its seed.
  last_clearance: (Time, Int)? = none,  // The latest in any run, and that run's seed.
  sent: Int = 0,
  dropped: Int = 0,
  repeated: Int = 0,
  crashes: Int = 0,
  late_answers: Int = 0,
}

// Whether the totals show all that went wrong in this run.
pub spec fn Totals.includes(self, seed: Int, outcome: Outcome) -> Bool {
  (outcome.is_all_cleared() or @uncleared_seeds.has(seed))
    and every breach in outcome.breaches { @breaches.has((seed, breach)) }
}

// Plays seeds 1 to `seeds`.
pub fn run(scenario: Scenario, seeds: SeedCount) -> Totals {
  claim every seed in 1..=seeds { simulation.run(seed: seed) called }
  claim before simulation.run(played, _, _) { identical(played, scenario) }
  claim every simulation.run(played, _, _) returned _ { identical(played, scenario) }

  // No run's breach is left out, and nor is a run that left a ticket waiting.
  claim every simulation.run(_, seed, _) returned outcome { result.includes(seed, outcome) }

  var totals = Totals {}
  for seed in 1..=seeds {
    outcome = simulation.run(scenario, seed, (at, event) => totals.count(seed, at, event))
    totals.add(seed, outcome)
  }

  totals
}

fn Totals.add(edit self, seed: Int, outcome: Outcome) {
  claim @includes(seed, outcome)
  claim every earlier in old @uncleared_seeds { @uncleared_seeds.has(earlier) }
  claim every earlier in old @breaches { @breaches.has(earlier) }

  @runs += 1
  if not outcome.is_all_cleared() { @uncleared_seeds.push(seed) }
  for breach in outcome.breaches { @breaches.push((seed, breach)) }
}

fn Totals.count(edit self, seed: Int, at: Time, event: Event) {
  match event {
    :sent(_, _) => @sent += 1
    :dropped(_) => @dropped += 1
    :repeated(_, _) => @repeated += 1
    :crashed(_) => @crashes += 1
    :refused(_, :not_current) => @late_answers += 1
    :cleared(_) => {
      if @last_clearance is some((latest, _)) and at <= latest { return }
      @last_clearance = (at, seed)
    }
    else => {}
  }
}
