// Watches a run's events for a broken rule. It keeps its own books from the scenario and from what
// the owners said, and on purpose shares no logic with the nodes.
import ./events { Event, Node }
import ./ground { Boundary, Line }
import ./messages { Answer, Notice, OwnerName, Revision, TicketId, Time }
import ./scenario { Action, Scenario }

pub table Rule         | message: Str {
  wrong_requests       | "the requests that were made aren't those in the scenario"
  counted_wrong_answer | "an answer was counted that no listed owner gave to the latest request"
  counted_twice        | "an owner's answer was counted twice"
  acted_too_late       | "the collector still asked or counted after an expiry or a cancellation"
  untrue_finding       | "an owner's answer doesn't match where the scenario puts its lines"
  cleared_too_soon     | "it was cleared before every owner had answered the latest request"
  wrong_status         | "its status at the end isn't the one that was last announced"
  never_cleared        | "it never cleared, though the network settled and its owners were up"
}

pub data Breach { ticket: TicketId, rule: Rule }

data Cleared { revision: Revision, requested_at: Time }

// The excavator's latest request for a ticket, and what has come of it.
type Account {
  notice: Notice,
  owners: Set<OwnerName>,  // Everyone that this or any earlier request has listed.
  requested_at: Time,
  given: Set<Answer> = Set(),
  counted: Set<OwnerName> = Set(),
  cleared: Cleared? = none,  // The last that was announced. Only a renewal carries it over.
  is_cancelled: Bool = false,
}

pub type Audit {
  ends_settled: Bool,
  validity: Duration?,
  lines: Map<OwnerName, List<Line>>,
  // The scenario's requests that are yet to be seen. So an audit that's shown nothing doesn't pass.
  expected: Deque<(TicketId, Action)>,
  accounts: Map<TicketId, Account> = Map(),
  down: Set<Node> = Set(),
  breaches: List<Breach> = [],
}
  claim every method { (old @breaches).is_prefix_of(@breaches) }

pub fn Audit.new(scenario: Scenario) -> Audit {
  var ends_settled = true, expected = Deque<(TicketId, Action)>()
  for step in scenario.steps {
    match step.action {
      :settle => ends_settled = true
      :set_network(_) | :set_link(_, _) | :set_crashes(_) => ends_settled = false
      :draw(filing) => expected.push_back((filing.ticket, step.action))
      :renew(ticket) | :cancel(ticket) => expected.push_back((ticket, step.action))
      :phone(_, _) | :crash(_) | :restart(_) | :end => {}
    }
  }

  Audit {
    ends_settled,
    validity: scenario.validity,
    lines: Map.of(scenario.utilities, utility => (utility.name, utility.lines)),
    expected,
  }
}

pub fn Audit.observe(edit self, now: Time, event: Event) {
  match event {
    :draw_requested(filing) => {
      @check_is_next(filing.ticket, :draw(filing))
      revision = (@accounts.get(filing.ticket)?.notice.revision else 0) + 1
      notice = Notice { ticket: filing.ticket, revision, boundary: filing.boundary }
      var owners = Set.of(filing.owners)
      if @accounts.get(filing.ticket) is some(earlier) { owners.add_all(earlier.owners) }
      @accounts[filing.ticket] = Account { notice, owners, requested_at: now }
    }
    :renewal_requested(ticket) => {
      @check_is_next(ticket, :renew(ticket))
      edit account = @accounts.get(ticket) else return
      notice = Notice { ..account.notice, revision: account.notice.revision + 1 }
      account = Account {
        notice,
        owners: account.owners,
        requested_at: now,
        cleared: account.cleared,
      }
    }
    :cancellation_requested(ticket) => {
      @check_is_next(ticket, :cancel(ticket))
      edit account = @accounts.get(ticket) else return
      account.is_cancelled = true
    }
    :sent(_, :notice(_, notice)) => @check_is_live(notice.ticket, now)
    :answered(answer) => {
      if not @is_true(answer) {
        @breaches.push(Breach { ticket: answer.notice.ticket, rule: :untrue_finding })
      }

      if edit @accounts.get(answer.notice.ticket) is some(account)
          and account.notice == answer.notice {
        account.given.add(answer)
      }
    }
    :counted(answer) => {
      @check_is_live(answer.notice.ticket, now)
      if edit @accounts.get(answer.notice.ticket) is some(account)
          and account.given.has(answer)
          and account.owners.has(answer.owner) {
        if not account.counted.add(answer.owner) {
          @breaches.push(Breach { ticket: answer.notice.ticket, rule: :counted_twice })
        }
      } else {
        @breaches.push(Breach { ticket: answer.notice.ticket, rule: :counted_wrong_answer })
      }
    }
    :cleared(notice) => {
      if edit @accounts.get(notice.ticket) is some(account)
          and account.notice == notice
          and account.counted == account.owners {
        account.cleared = Cleared { revision: notice.revision, requested_at: account.requested_at }
      } else {
        @breaches.push(Breach { ticket: notice.ticket, rule: :cleared_too_soon })
      }
    }
    :crashed(node) => @down.add(node)
    :restarted(node) => _ = @down.swap_remove(node)
    else => {}
  }
}

// Returns every breach in the run, given which revision of each ticket is reported as cleared at
// its end. No ticket has to clear before the deadline.
pub fn Audit.finish(
  self,
  end: Time,
  deadline: Time,
  reported: fn(TicketId) -> Revision?,
) -> List<Breach> {
  claim @breaches.is_prefix_of(result)

  var breaches = @breaches
  for (ticket, _) in @expected { breaches.push(Breach { ticket, rule: :wrong_requests }) }

  for ticket, account in @accounts {
    if reported(ticket) != @standing_revision(account, end) {
      breaches.push(Breach { ticket, rule: :wrong_status })
    } else if account.cleared?.revision != account.notice.revision
        and deadline <= end
        and @had_to_clear(account, deadline) {
      breaches.push(Breach { ticket, rule: :never_cleared })
    }
  }

  breaches
}

// Only answers that were given after a request count toward it, so they're no older than it is.
fn Audit.is_fresh(self, requested_at: Time, now: Time) -> Bool {
  validity = @validity else return true
  now - requested_at < validity
}

fn Audit.is_live(self, account: Account, now: Time) -> Bool {
  not account.is_cancelled and @is_fresh(account.requested_at, now)
}

fn Audit.standing_revision(self, account: Account, now: Time) -> Revision? {
  cleared = try account.cleared
  if not account.is_cancelled and @is_fresh(cleared.requested_at, now) {
    cleared.revision
  } else {
    none
  }
}

fn Audit.check_is_next(edit self, ticket: TicketId, action: Action) {
  if @expected.pop_front()?.1 != action { @breaches.push(Breach { ticket, rule: :wrong_requests }) }
}

fn Audit.check_is_live(edit self, ticket: TicketId, now: Time) {
  if @accounts.get(ticket) is some(account) and not @is_live(account, now) {
    @breaches.push(Breach { ticket, rule: :acted_too_late })
  }
}

fn Audit.had_to_clear(self, account: Account, deadline: Time) -> Bool {
  @ends_settled
    and @is_live(account, deadline)
    and not @down.has(:collector)
    and not account.owners.any(name => @down.has(:owner(name)))
}

fn Audit.is_true(self, answer: Answer) -> Bool {
  lines = @lines.get(answer.owner) else return false
  (answer.finding == :marked) == lines.any(line => enters(line, answer.notice.boundary))
}

// A line that meets a boundary either starts within it, or comes in at one of its edges. So this
// looks at those five points, which isn't how the owners work it out.
fn enters(line: Line, boundary: Boundary) -> Bool {
  Line { from, to } = line
  is_inside_at(line, boundary, 0, 1)
    or [boundary.west, boundary.east].any(
      x => is_inside_at(line, boundary, x - from.x, to.x - from.x)
    )
    or [boundary.south, boundary.north].any(
      y => is_inside_at(line, boundary, y - from.y, to.y - from.y)
    )
}

// Whether the point that is `top / bottom` of the way along the line is within the boundary.
fn is_inside_at(line: Line, boundary: Boundary, top: Int, bottom: Int) -> Bool {
  (part, whole) = if bottom < 0 { (-top, -bottom) } else { (top, bottom) }
  if whole == 0 or part < 0 or part > whole { return false }

  x = line.from.x * (whole - part) + line.to.x * part
  y = line.from.y * (whole - part) + line.to.y * part
  boundary.west * whole <= x <= boundary.east * whole
    and boundary.south * whole <= y <= boundary.north * whole
}
