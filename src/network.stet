// How badly the network behaves. There is one link for each owner, which carries messages both ways
// between it and the collector.
import random { Rng }
import ./messages { OwnerName }

pub type Percent = Int where 0 <= it <= 100

pub data Delay { shortest: Duration, longest: Duration } where 0s <= shortest <= longest

pub fn Delay.pick(self, edit rng: Rng) -> Duration {
  Duration.from_ms(rng.between(@shortest.ms(), @longest.ms()))
}

// The defaults are those of a settled network.
pub data Conditions {
  drop: Percent = 0,
  repeat: Percent = 0,
  delay: Delay = Delay { shortest: 10ms, longest: 10ms },
}

pub data Network {
  usual: Conditions = Conditions {},
  links: Map<OwnerName, Conditions> = Map(),  // The links that differ from the usual.
}

pub fn Network.link(self, owner: OwnerName) -> Conditions { @links.get(owner) else @usual }

pub fn Conditions.repeats(self, edit rng: Rng) -> Bool { rng.below(100) < @repeat }

// Returns how long one copy of a message takes to arrive, or none if it's dropped.
pub fn Conditions.travel_time(self, edit rng: Rng) -> Duration? {
  claim if @drop == 0 { result is not none }

  if rng.below(100) < @drop { return none }
  @delay.pick(edit rng)
}
