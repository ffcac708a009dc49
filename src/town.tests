// Plays whole towns of owners and tickets, from a scenario's text to the status lines, and compares
// those with what the spec says that they have to be.
import random { Rng }
import ./report
import ./samples { time_to_clear }
import ./scenario
import ./simulation
import ./warning

type OwnerCount = Int where 1 <= it <= 8
type TicketCount = Int where 1 <= it <= 12

// Its lines run from south to north through the whole town. A silent owner is down from the start.
data Company { name: Text, line_positions: List<Int>, is_silent: Bool }

// The latest request for a ticket.
data Dig { revision: Int, west: Int, east: Int, listed: List<Company> }

data Town { text: Text = "", companies: List<Company> = [], digs: Map<Text, Dig> = Map() }

fn Town.add_company(edit self, edit rng: Rng) {
  name = "o{@companies.size}"
  line_positions = List.filled_by(rng.below(4), _ => rng.below(100))
  @text.add("owner {name} marking {rng.between(0, 5000)}ms\n")
  for x in line_positions { @text.add("line {name} {x},-5 {x},50\n") }

  is_silent = rng.below(8) == 0
  if is_silent { @text.add("at 0s crash {name}\n") }
  @companies.push(Company { name, line_positions, is_silent })
}

// Half of the redraws name no owners. The rest name any, who may be listed already.
fn Town.draw(edit self, id: Str, at: Duration, edit rng: Rng) {
  west = rng.below(100)
  east = west + rng.below(40)
  earlier = copy @digs.get(id)
  verb = if earlier is none { "open" } else { "redraw" }
  @text.add("at {at} {verb} {id} {east},0 {west},10")

  var listed: List<Company> = earlier?.listed else []
  if earlier is none or rng.below(2) == 0 {
    for company in rng.sample(@companies, rng.between(1, @companies.size)) {
      @text.add(" {company.name}")
      listed.push_unique(company)
    }
  }

  @text.add("\n")
  @digs[id] = Dig { revision: (earlier?.revision else 0) + 1, west, east, listed }
}

fn Town.responsive_nodes(self) -> List<Text> {
  var names: List<Text> = ["collector"]
  names + @companies.filter(company => not company.is_silent).map(company => company.name)
}

fn Company.crosses(self, dig: Dig) -> Bool { @line_positions.any(x => dig.west <= x <= dig.east) }

fn Town.expected_warning(self, dig: Dig) -> Text? {
  missed = @companies.filter(company => company.crosses(dig) and not dig.listed.has(company))
  if missed.is_empty() { return none }
  "WARNING: unlisted owners have lines here: {missed.map(company => company.name).join(", ")}"
}

fn Town.expected_status(self, id: Str, dig: Dig) -> Text {
  verdict = expected_verdict(id, dig)
  if @expected_warning(dig) is some(words) { "{verdict}; {words}" } else { verdict }
}

fn expected_verdict(id: Str, dig: Dig) -> Text {
  heading = "{id} r{dig.revision} ({dig.west},0 to {dig.east},10)"
  silent = dig.listed.filter(company => company.is_silent).map(company => "{company.name} (down)")
  if not silent.is_empty() {
    return "{heading} NOT CLEARED: waiting for {silent.join(", ")}"
  }

  findings = dig.listed.map(company => {
    if company.crosses(dig) { "{company.name} marked" } else { "{company.name} free" }
  })

  "{heading} CLEARED: {findings.sorted().join(", ")}"
}

test "after a storm, a ticket clears in time and with true findings just if its owners respond" (
  owners: OwnerCount,
  tickets: TicketCount,
  seed: u32,
) {
  var rng = random.new(seed), town = Town {}, now = 0s
  for _ in 0..owners { town.add_company(edit rng) }
  town.text.add("at 0s network drop {rng.below(80)}% repeat 30% delay 0s..{rng.below(20)}s\n")
  town.text.add("at 0s crashes every 1s..20s for 0s..10s\n")

  nodes = town.responsive_nodes()
  for _ in 0..tickets * 4 {
    now += Duration.from_ms(rng.below(4000))
    node = if rng.below(2) == 0 { "collector" } else { nodes[rng.below(nodes.size)] }
    match rng.below(5) {
      0 => town.text.add("at {now} crash {node}\n")
      1 => town.text.add("at {now} restart {node}\n")
      else => town.draw("T{rng.below(tickets)}", now, edit rng)
    }
  }

  town.text.add("at {now} settle\n")
  for node in nodes { town.text.add("at {now} restart {node}\n") }

  played = scenario.parse(town.text)
  outcome = simulation.run(played, seed, (at, event) => {
    if event is :cleared(_) { expect at <= now + time_to_clear(marking_time: 5s) }
  })

  expect outcome.breaches.is_empty()
  warnings = warning.from_requests(played, outcome.cluster)
  expect outcome.cluster.requests.keys().map(id => report.status(outcome, warnings, id))
    == town.digs.map((id, dig) => town.expected_status(id, dig))

  sweep_lines =
    town.digs.filter_map((id, dig) => town.expected_warning(dig).map(words => "{id} {words}\n"))
  expect report.sweep_warnings(warning.from_steps(played)) == sweep_lines.join("")
}
