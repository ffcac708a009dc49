// Watches a run's events for a broken rule. It keeps its own books from what the excavator asked
// for and what the owners said, and on purpose shares no logic with the nodes.
import ./events { Event, Node }
import ./messages { Answer, Notice, OwnerName, TicketId }
import ./scenario { Scenario }

pub table Rule         | message: Str {
  counted_wrong_answer | "an answer was counted that no listed owner gave to the latest request"
  cleared_too_soon     | "it was cleared before every owner had answered the latest request"
  wrong_status         | "its status at the end isn't the one that was last announced"
  never_cleared        | "it never cleared, though the network settled and its owners were up"
}

pub data Breach { ticket: TicketId, rule: Rule }

// The excavator's latest request for a ticket, and what has come of it.
type Dig {
  notice: Notice,
  owners: Set<OwnerName>,
  given: Set<Answer> = Set(),
  counted: Set<OwnerName> = Set(),
  is_cleared: Bool = false,
}

pub type Audit {
  ends_settled: Bool,
  digs: Map<TicketId, Dig> = Map(),
  down: Set<Node> = Set(),
  breaches: List<Breach> = [],
}

pub fn Audit.new(scenario: Scenario) -> Audit {
  var ends_settled = true
  for step in scenario.steps {
    match step.action {
      :settle => ends_settled = true
      :set_network(_) | :set_link(_, _) | :set_crashes(_) => ends_settled = false
      :request(_) | :crash(_) | :restart(_) => {}
    }
  }

  Audit { ends_settled }
}

pub fn Audit.observe(edit self, event: Event) {
  match event {
    :requested(filing) => {
      revision = (@digs.get(filing.ticket)?.notice.revision else 0) + 1
      notice = Notice { ticket: filing.ticket, revision, boundary: filing.boundary }
      @digs[filing.ticket] = Dig { notice, owners: Set.of(filing.owners) }
    }
    :answered(answer) => if edit @digs.get(answer.notice.ticket) is some(dig)
        and dig.notice == answer.notice {
      dig.given.add(answer)
    }
    :counted(answer) => {
      if edit @digs.get(answer.notice.ticket) is some(dig)
          and dig.given.has(answer)
          and dig.owners.has(answer.owner) {
        dig.counted.add(answer.owner)
      } else {
        @breaches.push(Breach { ticket: answer.notice.ticket, rule: :counted_wrong_answer })
      }
    }
    :cleared(notice) => {
      if edit @digs.get(notice.ticket) is some(dig)
          and dig.notice == notice
          and dig.counted == dig.owners {
        dig.is_cleared = true
      } else {
        @breaches.push(Breach { ticket: notice.ticket, rule: :cleared_too_soon })
      }
    }
    :crashed(node) => @down.add(node)
    :restarted(node) => _ = @down.swap_remove(node)
    else => {}
  }
}

// Returns every breach in the run, given which tickets are reported as cleared at its end.
pub fn Audit.finish(self, is_cleared: fn(TicketId) -> Bool) -> List<Breach> {
  var breaches = @breaches
  for ticket, dig in @digs {
    if is_cleared(ticket) != dig.is_cleared {
      breaches.push(Breach { ticket, rule: :wrong_status })
    } else if not dig.is_cleared and @had_to_clear(dig) {
      breaches.push(Breach { ticket, rule: :never_cleared })
    }
  }

  breaches
}

fn Audit.had_to_clear(self, dig: Dig) -> Bool {
  @ends_settled
    and not @down.has(:collector)
    and not dig.owners.any(name => @down.has(:owner(name)))
}
