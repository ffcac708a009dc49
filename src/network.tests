test "a settled link delivers everything once, in 10ms" (seed: u32) {
  var rng = random.new(seed)
  link = Network {}.link("gas")
  expect link.travel_time(edit rng) == 10ms and not link.repeats(edit rng)
}

test "one link can be cut while the others work" (seed: u32) {
  var rng = random.new(seed)
  network = Network { links: Map.of_pairs([("gas", Conditions { drop: 100 })]) }
  expect network.link("gas").travel_time(edit rng) is none
  expect network.link("water").travel_time(edit rng) == 10ms
}

test "a bad link drops, repeats and delays as much as it's told to" {
  var rng = random.new(1), times = List<Duration>(), repeats = 0
  link = Conditions { drop: 30, repeat: 10, delay: Delay { shortest: 5ms, longest: 50ms } }
  for _ in 0..10_000 {
    if link.travel_time(edit rng) is some(time) { times.push(time) }
    if link.repeats(edit rng) { repeats += 1 }
  }

  expect 6800 < times.size < 7200 and 900 < repeats < 1100
  expect times.min() == 5ms and times.max() == 50ms
}
