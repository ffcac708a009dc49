// One ticket: which answers count toward it, and when it's cleared.
import ./ground { Boundary }
import ./messages { Answer, Notice, OwnerName, TicketId, Time }

// A ticket with no owners would clear with nobody having looked.
pub type Owners = List<OwnerName> where it.size > 0

// When a revision expires. This is none if it never does.
pub type Expiry = Time?

pub fn has_passed(expiry: Expiry, now: Time) -> Bool { expiry is some(at) and at <= now }

// A revision that has cleared, and the answers that cleared it.
pub data Clearance { notice: Notice, expiry: Expiry, answers: List<Answer> }

// Whether each of the owners has answered this very notice.
pub spec fn have_all_answered(owners: [OwnerName], notice: Notice, answers: [Answer]) -> Bool {
  every owner in owners {
    any answer in answers { answer.owner == owner and answer.notice == notice }
  }
}

pub type Ticket {
  pub readonly notice: Notice,  // The current revision.
  pub readonly owners: Owners,
  pub readonly expiry: Expiry,
  pub readonly answers: List<Answer>,
  // The latest revision to clear since the boundary was drawn. The cluster says if it still stands.
  pub readonly clearance: Clearance? = none,
  pub readonly is_cancelled: Bool = false,
}
  // A ticket only ever holds answers to its current revision, from the owners that it lists.
  claim every answer in @answers { answer.notice == @notice and @owners.has(answer.owner) }

  // No owner is counted twice.
  claim every i, a in @answers {
    every j, b in @answers { i == j or a.owner != b.owner }
  }

  // A clearance has every owner's answer, for the current boundary.
  claim if @clearance is some(held) {
    held.notice.ticket == @notice.ticket
      and held.notice.boundary == @notice.boundary
      and have_all_answered(@owners, held.notice, held.answers)
      and (held.notice.revision < @notice.revision
        or held == Clearance { notice: @notice, expiry: @expiry, answers: @answers })
  }
  claim if have_all_answered(@owners, @notice, @answers) { @clearance?.notice == @notice }

Ticket is Equal

// Why an answer doesn't count.
pub type Refusal = not_current | cancelled | expired | not_listed | repeated

pub fn Ticket.open(id: TicketId, boundary: Boundary, owners: Owners, expiry: Expiry) -> Ticket {
  claim result.notice == Notice { ticket: id, revision: 1, boundary } and result.owners == owners
  claim result.expiry == expiry and result.answers.is_empty() and result.clearance is none

  Ticket { notice: Notice { ticket: id, revision: 1, boundary }, owners, expiry, answers: [] }
}

// Returns the next revision, which everyone has to answer afresh.
pub fn Ticket.redrawn(self, boundary: Boundary, owners: Owners, expiry: Expiry) -> Ticket {
  claim result.notice.ticket == @notice.ticket and result.notice.revision == @notice.revision + 1
  claim result.notice.boundary == boundary and result.owners == owners
  claim result.expiry == expiry and result.answers.is_empty() and result.clearance is none

  notice = Notice { ticket: @notice.ticket, revision: @notice.revision + 1, boundary }
  Ticket { notice, owners, expiry, answers: [] }
}

// The same for an unchanged boundary and owners, except that any clearance is kept.
pub fn Ticket.renewed(self, expiry: Expiry) -> Ticket {
  claim result.clearance == @clearance and result.answers.is_empty()

  Ticket { ..@redrawn(@notice.boundary, @owners, expiry), clearance: @clearance }
}

pub fn Ticket.cancel(edit self) { @is_cancelled = true }

pub fn Ticket.has_heard(self, owner: OwnerName) -> Bool {
  @answers.any(answer => answer.owner == owner)
}

// Returns the listed owners who have yet to answer the current revision.
pub fn Ticket.awaited(self) -> List<OwnerName> {
  claim every owner in @owners { result.has(owner) or @has_heard(owner) }
  claim every owner in result { @owners.has(owner) and not @has_heard(owner) }

  @owners.filter(owner => not @has_heard(owner))
}

// Whether every owner has answered the current revision. That stays so after an expiry or a
// cancellation, so it doesn't say that anyone may dig. Only `Cluster.is_cleared` does.
pub fn Ticket.is_fully_answered(self) -> Bool {
  claim result == have_all_answered(@owners, @notice, @answers)

  @clearance?.notice == @notice
}

// Whether the current revision may still be asked about and answered.
pub fn Ticket.is_live(self, now: Time) -> Bool {
  claim result == (not @is_cancelled and if @expiry is some(end) { now < end })

  not @is_cancelled and not has_passed(@expiry, now)
}

// Counts the answer, or returns why it doesn't count.
pub fn Ticket.record(edit self, answer: Answer, now: Time) -> Refusal? {
  // A listed owner's first answer to the current revision counts while that's live, and no other
  // does.
  claim (result is none)
    == (answer.notice == @notice
      and @is_live(now)
      and @owners.has(answer.owner)
      and not (old self).has_heard(answer.owner))
  claim @answers == if result is none { old @answers + [answer] } else { old @answers }
  claim @notice == old @notice and @owners == old @owners and @expiry == old @expiry
  claim @is_cancelled == old @is_cancelled

  // Only the last answer replaces the clearance.
  claim @clearance == old @clearance or (result is none and @is_fully_answered())

  // A late answer changes nothing at all.
  claim if answer.notice.revision < @notice.revision { self == old self }

  if answer.notice != @notice { return :not_current }
  if @is_cancelled { return :cancelled }
  if has_passed(@expiry, now) { return :expired }
  if not @owners.has(answer.owner) { return :not_listed }
  if @has_heard(answer.owner) { return :repeated }

  is_last = @owners.all(owner => owner == answer.owner or @has_heard(owner))
  @answers.push(answer)
  if is_last {
    @clearance = Clearance { notice: @notice, expiry: @expiry, answers: @answers }
  }

  none
}
