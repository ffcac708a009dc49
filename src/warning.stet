// The warning that a ticket gets if owners that it doesn't list have lines in its latest boundary.
// A cancelled ticket gets none.
//
// There are two ways to find those tickets. A run goes by the requests that reached its nodes, as
// the rest of each status line does. A sweep keeps no run's nodes, so it goes by the scenario's
// steps. The audit checks on every run that those are the same, but that isn't proved.
import ./cluster { Cluster }
import ./collector { Filing }
import ./messages { OwnerName, TicketId }
import ./scenario { Scenario, Step }

// The words for each ticket that gets a warning, in the order opened.
pub type Warnings = Map<TicketId, Text>

// Whether it lists every owner who has a line that touches its boundary.
pub spec fn filing_needs_no_warning(scenario: Scenario, filing: Filing) -> Bool {
  every utility in scenario.utilities {
    filing.owners.has(utility.name)
      or every line in utility.lines { not line.touches(filing.boundary) }
  }
}

// The same for each uncancelled ticket's latest request, as it reached the nodes.
pub spec fn requests_need_no_warning(scenario: Scenario, cluster: Cluster) -> Bool {
  every id, _ in cluster.requests {
    cluster.cancelled.has(id)
      or filing_needs_no_warning(scenario, cluster.latest_request(id).filing)
  }
}

// The same for each uncancelled ticket's last draw, as the scenario has it.
pub spec fn steps_need_no_warning(scenario: Scenario) -> Bool {
  every at, step in scenario.steps {
    if step.action is :draw(filing) and is_final_draw(scenario.steps, at, filing.ticket) {
      filing_needs_no_warning(scenario, filing)
    }
  }
}

// Whether the ticket is never cancelled, nor redrawn after the step at this position.
spec fn is_final_draw(steps: [Step], at: Int, id: TicketId) -> Bool {
  every index, step in steps {
    step.action != :cancel(id)
      and if index > at and step.action is :draw(later) { later.ticket != id }
  }
}

pub fn from_requests(scenario: Scenario, cluster: Cluster) -> Warnings {
  claim every id: TicketId {
    result.has(id)
      == (cluster.requests.has(id)
        and not cluster.cancelled.has(id)
        and not filing_needs_no_warning(scenario, cluster.latest_request(id).filing))
  }

  claim every id, words in result {
    words == words_for(scenario, cluster.latest_request(id).filing)
  }

  claim result.is_empty() == requests_need_no_warning(scenario, cluster)

  var warnings = Warnings()
  for id, _ in cluster.requests {
    if cluster.cancelled.has(id) { continue }
    if words_for(scenario, cluster.latest_request(id).filing) is some(words) {
      warnings[id] = words
    }
  }

  warnings
}

pub fn from_steps(scenario: Scenario) -> Warnings {
  claim if result.is_empty() { steps_need_no_warning(scenario) }

  var warnings = Warnings()
  filings = final_draws(scenario.steps)
  for index, filing in filings {
    invariant not warnings.is_empty()
      or every done in filings[..index] { filing_needs_no_warning(scenario, done) }

    if words_for(scenario, filing) is some(words) { warnings[filing.ticket] = words }
  }

  warnings
}

// Returns each uncancelled ticket's last draw, in the order that the tickets were opened.
fn final_draws(steps: [Step]) -> List<Filing> {
  claim every at, step in steps {
    if step.action is :draw(filing) and is_final_draw(steps, at, filing.ticket) {
      result.has(filing)
    }
  }

  var latest = Map<TicketId, Filing>(), cancelled = Set<TicketId>()
  for done, step in steps {
    invariant every at, earlier in steps {
      if earlier.action is :draw(filing) and is_final_draw(steps, at, filing.ticket) {
        not cancelled.has(filing.ticket) and if at < done { latest.get(filing.ticket) == filing }
      }
    }

    if step.action is :draw(filing) { latest[filing.ticket] = filing }
    if step.action is :cancel(id) { cancelled.add(id) }
  }

  latest.retain((id, _) => not cancelled.has(id))
  latest.values()
}

fn words_for(scenario: Scenario, filing: Filing) -> Text? {
  claim (result is none) == filing_needs_no_warning(scenario, filing)
  claim if result is some(words) { words.starts_with("WARNING: ") }

  names = unlisted_owners(scenario, filing)
  if names.is_empty() { return none }
  "WARNING: unlisted owners have lines here: {names.join(", ")}"
}

// Returns the owners that the filing doesn't list, but whose lines touch its boundary. They come in
// the order declared.
fn unlisted_owners(scenario: Scenario, filing: Filing) -> List<OwnerName> {
  claim every utility in scenario.utilities {
    result.has(utility.name)
      == (utility.is_affected(filing.boundary) and not filing.owners.has(utility.name))
  }

  scenario.utilities.filter_map(utility => {
    is_left_out = utility.is_affected(filing.boundary) and not filing.owners.has(utility.name)
    if is_left_out { utility.name } else { none }
  })
}
