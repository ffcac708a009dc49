// The collector's rules. It keeps the tickets, and asks their owners until they have all answered.
//
// The tickets are on its disk, which each step reads and writes in place, before anything is sent.
// Nothing else survives a crash, and a restart has nothing to load.
import ./ground { Boundary }
import ./messages { Answer, Notice, OwnerName, TicketId, Time }
import ./ticket { Expiry, Owners, Refusal, Ticket }

// The wait before asking again doubles from the first of these to the second.
const first_wait = 1s
pub const longest_wait = 30s

// What a revision is to cover: where the dig is, and who has to answer.
pub data Filing { ticket: TicketId, boundary: Boundary, owners: Owners }

// The excavator's request for one revision. It's either a draw, which opens or redraws the ticket,
// or a renewal, which repeats the last filing. Its expiry is fixed when it's made, however long it
// then waits to be filed.
pub data Request { filing: Filing, expiry: Expiry, is_renewal: Bool = false }

// When a ticket is next sent out, and how long to wait after that.
pub data Retry { due: Time, wait: Duration }

// A notice to send to each of these owners, and when to call `remind` again.
pub data Mailing { notice: Notice, owners: List<OwnerName>, again_at: Time }

pub type Receipt = counted(Ticket) | refused(Refusal)

pub type Collector { started_at: Time, retries: Map<TicketId, Retry> }
  claim every _, retry in @retries { retry.wait <= longest_wait }

// The saved tickets that haven't cleared are due to be sent out at once.
pub fn Collector.start(now: Time) -> Collector {
  claim every ticket: Ticket {
    ticket.is_fully_answered() or result.next_retry(ticket)?.due == now
  }

  Collector { started_at: now, retries: Map() }
}

pub fn Collector.next_retry(self, ticket: Ticket) -> Retry? {
  // No ticket is forgotten: until it clears, it always has a time to be sent out again.
  claim (result is none) == ticket.is_fully_answered()

  if ticket.is_fully_answered() { return none }
  @retries.get(ticket.notice.ticket) else Retry { due: @started_at, wait: first_wait }
}

// Opens, renews or redraws a ticket, which is then due to be sent out at once.
pub fn Collector.file(
  edit self,
  edit tickets: Map<TicketId, Ticket>,
  request: Request,
  now: Time,
) -> Ticket {
  spec id = request.filing.ticket
  claim result == match (old tickets).get(id) {
    some(earlier) if request.is_renewal => earlier.renewed(request.expiry)
    some(earlier) => earlier.redrawn(request.filing.boundary, request.filing.owners, request.expiry)
    none => Ticket.open(id, request.filing.boundary, request.filing.owners, request.expiry)
  }

  claim tickets.get(id) == result
  claim every other: TicketId {
    other == id or tickets.get(other) == (old tickets).get(other)
  }

  claim @retries.get(id) is some(retry) and retry.due == now

  filing = request.filing
  filed = match tickets.get(filing.ticket) {
    some(earlier) if request.is_renewal => earlier.renewed(request.expiry)
    some(earlier) => earlier.redrawn(filing.boundary, filing.owners, request.expiry)
    none => Ticket.open(filing.ticket, filing.boundary, filing.owners, request.expiry)
  }

  tickets[filing.ticket] = filed
  @retries[filing.ticket] = Retry { due: now, wait: first_wait }
  filed
}

// From now on, the ticket is neither asked about nor answered.
pub fn Collector.cancel(self, edit tickets: Map<TicketId, Ticket>, id: TicketId) -> Ticket {
  tickets[id].cancel()
  tickets[id]
}

pub fn Collector.receive(
  edit self,
  edit tickets: Map<TicketId, Ticket>,
  answer: Answer,
  now: Time,
) -> Receipt {
  spec id = answer.notice.ticket

  // An answer that the ticket is waiting for is counted, and no other is.
  claim (result is :counted(_))
    == ((old tickets).get(id) is some(before)
      and answer.notice == before.notice
      and before.is_live(now)
      and before.owners.has(answer.owner)
      and not before.has_heard(answer.owner))
  claim if result is :counted(after) {
    before = (old tickets)[id]
    tickets.get(id) == after
      and after.notice == before.notice
      and after.owners == before.owners
      and after.answers == before.answers + [answer]
  }

  claim every other: TicketId {
    (other == id and result is :counted(_)) or tickets.get(other) == (old tickets).get(other)
  }

  edit ticket = tickets.get(answer.notice.ticket) else return :refused(:not_current)
  if ticket.record(answer, now) is some(refusal) { return :refused(refusal) }
  if ticket.is_fully_answered() { _ = @retries.swap_remove(answer.notice.ticket) }
  :counted(ticket)
}

// Returns what to send if the ticket is due, so a timer that's out of date does no harm.
pub fn Collector.remind(edit self, ticket: Ticket, now: Time) -> Mailing? {
  // A live ticket that's due goes to every owner who has yet to answer, and is soon due again.
  claim (result is not none)
    == (ticket.is_live(now) and (old self).next_retry(ticket) is some(retry) and retry.due <= now)
  claim if result is some(mailing) {
    mailing.notice == ticket.notice
      and every owner in ticket.owners { mailing.owners.has(owner) or ticket.has_heard(owner) }
  }

  claim if result is some(mailing) {
    mailing.again_at == @next_retry(ticket)?.due and mailing.again_at <= now + longest_wait
  }

  retry = try @next_retry(ticket)
  if now < retry.due or not ticket.is_live(now) { return none }
  again_at = now + retry.wait
  @retries[ticket.notice.ticket] = Retry { due: again_at, wait: min(retry.wait * 2, longest_wait) }
  Mailing { notice: ticket.notice, owners: ticket.awaited(), again_at }
}
