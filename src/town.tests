// Plays whole towns of owners and tickets, from a scenario's text to the status lines, and compares
// those with what the spec says that they have to be.
import random { Rng }
import ./report
import ./samples { time_to_clear }
import ./scenario
import ./simulation
import ./warning

type OwnerCount = Int where 1 <= it <= 8
type TicketCount = Int where 1 <= it <= 12

// Its lines run from south to north through the whole town. A silent owner is down from the start.
data TownOwner { name: Text, line_positions: List<Int>, is_silent: Bool }

// The latest request for a ticket.
data Site { revision: Int, west: Int, east: Int, listed: List<TownOwner> }

data Town { text: Text = "", owners: List<TownOwner> = [], sites: Map<Text, Site> = Map() }

fn Town.add_owner(edit self, edit rng: Rng) {
  name = "o{@owners.size}"
  line_positions = List.filled_by(rng.below(4), _ => rng.below(100))
  @text.add("owner {name} marking {rng.between(0, 5000)}ms\n")
  for x in line_positions { @text.add("line {name} {x},-5 {x},50\n") }

  is_silent = rng.below(8) == 0
  if is_silent { @text.add("at 0s crash {name}\n") }
  @owners.push(TownOwner { name, line_positions, is_silent })
}

// Half of the redraws name no owners. The rest name any, who may be listed already.
fn Town.draw(edit self, id: Str, at: Duration, edit rng: Rng) {
  west = rng.below(100)
  east = west + rng.below(40)
  earlier = copy @sites.get(id)
  verb = if earlier is none { "open" } else { "redraw" }
  @text.add("at {at} {verb} {id} {east},0 {west},10")

  var listed: List<TownOwner> = earlier?.listed else []
  if earlier is none or rng.below(2) == 0 {
    for owner in rng.sample(@owners, rng.between(1, @owners.size)) {
      @text.add(" {owner.name}")
      listed.push_unique(owner)
    }
  }

  @text.add("\n")
  @sites[id] = Site { revision: (earlier?.revision else 0) + 1, west, east, listed }
}

fn Town.responsive_nodes(self) -> List<Text> {
  var names: List<Text> = ["collector"]
  names + @owners.filter(owner => not owner.is_silent).map(owner => owner.name)
}

fn TownOwner.crosses(self, site: Site) -> Bool {
  @line_positions.any(x => site.west <= x <= site.east)
}

fn Town.expected_warning(self, site: Site) -> Text? {
  missed = @owners.filter(owner => owner.crosses(site) and not site.listed.has(owner))
  if missed.is_empty() { return none }
  "WARNING: unlisted owners have lines here: {missed.map(owner => owner.name).join(", ")}"
}

fn Town.expected_status(self, id: Str, site: Site) -> Text {
  verdict = expected_verdict(id, site)
  if @expected_warning(site) is some(words) { "{verdict}; {words}" } else { verdict }
}

fn expected_verdict(id: Str, site: Site) -> Text {
  heading = "{id} r{site.revision} ({site.west},0 to {site.east},10)"
  silent = site.listed.filter(owner => owner.is_silent).map(owner => "{owner.name} (down)")
  if not silent.is_empty() {
    return "{heading} NOT CLEARED: waiting for {silent.join(", ")}"
  }

  findings = site.listed.map(owner => {
    if owner.crosses(site) { "{owner.name} marked" } else { "{owner.name} free" }
  })

  "{heading} CLEARED: {findings.sorted().join(", ")}"
}

test "after a storm, a ticket clears in time and with true findings just if its owners respond" (
  owners: OwnerCount,
  tickets: TicketCount,
  seed: u32,
) {
  var rng = random.new(seed), town = Town {}, now = 0s
  for _ in 0..owners { town.add_owner(edit rng) }
  town.text.add("at 0s network drop {rng.below(80)}% repeat 30% delay 0s..{rng.below(20)}s\n")
  town.text.add("at 0s crashes every 1s..20s for 0s..10s\n")

  nodes = town.responsive_nodes()
  for _ in 0..tickets * 4 {
    now += Duration.from_ms(rng.below(4000))
    node = if rng.below(2) == 0 { "collector" } else { nodes[rng.below(nodes.size)] }
    match rng.below(5) {
      0 => town.text.add("at {now} crash {node}\n")
      1 => town.text.add("at {now} restart {node}\n")
      else => town.draw("T{rng.below(tickets)}", now, edit rng)
    }
  }

  town.text.add("at {now} settle\n")
  for node in nodes { town.text.add("at {now} restart {node}\n") }

  played = scenario.parse(town.text)
  outcome = simulation.run(played, seed, (at, event) => {
    if event is :cleared(_) { expect at <= now + time_to_clear(marking_time: 5s) }
  })

  expect outcome.breaches.is_empty()
  warnings = warning.from_requests(played, outcome.cluster)
  expect outcome.cluster.requests.keys().map(id => report.status(outcome, warnings, id))
    == town.sites.map((id, site) => town.expected_status(id, site))

  sweep_lines =
    town.sites.filter_map((id, site) => town.expected_warning(site).map(words => "{id} {words}\n"))
  expect report.sweep_warnings(warning.from_steps(played)) == sweep_lines.join("")
}
