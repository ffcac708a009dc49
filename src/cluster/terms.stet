// The terms that the cluster's claims are written in. None of this is built into the program.
part of cluster

// Whether the answer's owner really gave it.
pub spec fn was_given(owners: Map<OwnerName, OwnerHost>, answer: Answer) -> Bool {
  owners.get(answer.owner) is some(host) and host.disk.answers.has(answer)
}

// Whether the collector has saved this revision of the ticket, or a later one.
pub spec fn has_reached(tickets: Map<TicketId, Ticket>, notice: Notice) -> Bool {
  tickets.get(notice.ticket) is some(ticket) and notice.revision <= ticket.notice.revision
}

// Whether every revision after `from`, up to and including `to`, is a renewal.
pub spec fn is_only_renewed(made: [Request], from: Int, to: Int) -> Bool {
  every index, request in made {
    if from <= index < to { request.is_renewal }
  }
}

pub spec fn renewals_change_nothing(made: [Request]) -> Bool {
  every index in 1..made.size {
    if made[index].is_renewal { made[index].filing == made[index - 1].filing }
  }
}

proof fn renewals_keep_the_filing(made: [Request], from: Int, to: Int) {
  require renewals_change_nothing(made) and is_only_renewed(made, from, to)
  require 1 <= from <= to <= made.size
  claim made[to - 1].filing == made[from - 1].filing

  if from < to { renewals_keep_the_filing(made, from, to - 1) }
}

// Whether the collector has saved the excavator's latest revision, and any cancellation.
pub spec fn Cluster.is_filed(self, id: TicketId) -> Bool {
  @requests.get(id) is some(made)
    and @collector.disk.get(id) is some(ticket)
    and ticket.notice.revision == made.size
    and ticket.is_cancelled == @cancelled.has(id)
}

// Whether the collector has every request, unless it's down.
pub spec fn Cluster.is_caught_up(self) -> Bool {
  not @collector.is_up() or every id, _ in @requests { @is_filed(id) }
}

// Whether this is the revision of its ticket that the collector has saved.
pub spec fn Cluster.is_current(self, notice: Notice) -> Bool {
  @collector.disk.get(notice.ticket)?.notice == notice
}

// Whether no owner has answered this revision, or begun to mark for it. That's so when it's
// requested, so no answer is older than its revision.
pub spec fn Cluster.is_unseen(self, id: TicketId, revision: Int) -> Bool {
  every _, host in @owners {
    (every answer in host.disk.answers {
      answer.notice.ticket != id or answer.notice.revision < revision
    }) and if host.memory?.jobs.get(id) is some(job) { job.notice.revision < revision }
  }
}

spec fn Cluster.is_genuine(self, message: Message) -> Bool {
  match message {
    :notice(_, notice) => has_reached(@collector.disk, notice)
    :answer(answer) => was_given(@owners, answer)
  }
}

// Whether the message is in flight, in a packet that the events tell the caller about.
pub spec fn Cluster.has_sent(self, message: Message, events: [Event]) -> Bool {
  any packet, carried in @in_flight { carried == message and events.has(:sent(packet, message)) }
}

// Whether the ticket, if it's live, is on its way to every owner who has yet to answer it, and the
// events ask for a timer that will have it sent again within 30s. That's written out, so that a
// longer wait in the collector can't loosen it.
pub spec fn Cluster.has_asked(self, id: TicketId, now: Time, events: [Event]) -> Bool {
  ticket = @collector.disk.get(id) else return false
  if not ticket.is_live(now) { return true }
  due = @collector.due(id) else return false
  due <= now + 30s and events.has(:retry_set(id, due)) and every name in ticket.owners {
    ticket.has_heard(name) or @has_sent(:notice(name, ticket.notice), events)
  }
}

// Whether the collector has filed all of the ticket's requests, and asked again if it needs
// answers.
pub spec fn Cluster.has_resumed(self, id: TicketId, now: Time, events: [Event]) -> Bool {
  @is_filed(id) and (@collector.disk[id].is_fully_answered() or @has_asked(id, now, events))
}

// Whether the owner's answer is on its way, or else its crew is marking. If the crew has only just
// started, the events have to ask for a timer.
pub spec fn Cluster.has_responded(
  self,
  before: Cluster,
  name: OwnerName,
  notice: Notice,
  events: [Event],
) -> Bool {
  host = @owners.get(name) else return false
  match host.marking_ends(notice) {
    none => @has_sent(:answer(host.utility.answer_to(notice)), events)
    some(done_at) => events.has(:marking(name, notice, done_at))
      or before.owners.get(name)?.marking_ends(notice) == done_at
  }
}

// Whether every packet and event from before is still there.
spec fn Cluster.only_adds_to(self, before: Cluster, events: [Event], earlier: [Event]) -> Bool {
  (every event in earlier { events.has(event) })
    and every packet, message in before.in_flight { @in_flight.get(packet) == message }
}
