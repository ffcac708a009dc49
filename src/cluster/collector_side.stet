// Has the collector take each of its steps, and sends and reports what comes of it. Its own rules
// are in src/collector.stet.
part of cluster

// Files the requests for this ticket that the collector hasn't had, and has it send the ticket out.
fn Cluster.catch_up(edit self, id: TicketId, now: Time, edit events: List<Event>) {
  claim @collector.disk.get(id) == (old @collector.disk).get(id)
    or @collector.disk[id].answers.is_empty()
    or (@cancelled.has(id)
      and (old @collector.disk).get(id)?.answers == @collector.disk[id].answers)
  claim @is_filed(id) and @last_clearance(id) == (old self).last_clearance(id)
  claim if not (old self).is_filed(id) or (old @collector).due(id) == now {
    @has_asked(id, now, events)
  }

  // Everything else is left as it was.
  claim @only_adds_to(old self, events, old events)
  claim @collector.is_up() == (old @collector).is_up()
  claim every other: TicketId {
    other == id
      or (@collector.disk.get(other) == (old @collector.disk).get(other)
        and @collector.due(other) == (old @collector).due(other))
  }

  while @requests[id].get(@collector.disk.get(id)?.notice.revision else 0) is some(request) {
    decreases @latest_revision(id) - (@collector.disk.get(id)?.notice.revision else 0)
    invariant @collector.is_up() == (old @collector).is_up()

    // The prover can find this by itself, but takes a long search to.
    invariant every other: TicketId {
      other == id
        or (@collector.disk.get(other) == (old @collector.disk).get(other)
          and @collector.due(other) == (old @collector).due(other))
    }

    invariant @last_clearance(id) == (old self).last_clearance(id)
    invariant identical(self, old self)
      or (@collector.due(id) == now
        and not @collector.disk[id].is_fully_answered()
        and not (old self).is_filed(id))

    if not request.is_renewal { @report_withdrawal(id, now, edit events) }
    ticket = @collector.file(request, now) else panic("the collector is up")
    events.push(:filed(ticket.notice, ticket.owners))
  }

  if @cancelled.has(id) and not @collector.disk[id].is_cancelled {
    @report_withdrawal(id, now, edit events)
    _ = @collector.cancel(id) else panic("the collector is up")
    events.push(:cancelled(id))
  }

  prove @is_filed(id)
  @remind(id, now, edit events)
}

fn Cluster.report_withdrawal(self, id: TicketId, now: Time, edit events: List<Event>) {
  if @collector.disk.get(id)?.clearance is some(ended) and not has_passed(ended.expiry, now) {
    events.push(:withdrawn(ended.notice))
  }
}

// The collector's timer for this ticket goes off.
pub fn Cluster.remind(edit self, id: TicketId, now: Time, edit events: List<Event>) {
  // A ticket that's due is sent out, and the timer is set again.
  claim if (old @collector).due(id) is some(due) and due <= now and @collector.disk.has(id) {
    @has_asked(id, now, events)
  }

  // Everything else is left as it was.
  claim @only_adds_to(old self, events, old events)
  claim identical(@collector.disk, old @collector.disk) and identical(@owners, old @owners)
  claim @collector.is_up() == (old @collector).is_up()
  claim every other: TicketId {
    other == id or @collector.due(other) == (old @collector).due(other)
  }

  mailing = @collector.remind(id, now) else return
  for index, name in mailing.owners {
    invariant every done in mailing.owners[..index] {
      @has_sent(:notice(done, mailing.notice), events)
    }

    @send(:notice(name, mailing.notice), edit events)
  }

  events.push(:retry_set(id, mailing.again_at))
}

fn Cluster.deliver_answer(edit self, answer: Answer, now: Time, edit events: List<Event>) {
  proved require was_given(@owners, answer)

  match @collector.receive(answer, now) {
    none => events.push(:missed(:answer(answer)))
    some(:refused(refusal)) => events.push(:refused(answer, refusal))
    some(:counted(ticket)) => {
      events.push(:counted(answer))
      if ticket.is_fully_answered() { events.push(:cleared(ticket.notice)) }
    }
  }
}

// The collector rings an owner, who reads out the last answer that it saved for this ticket. That
// may be out of date, so it's judged like any that comes over the network.
pub fn Cluster.phone(
  edit self,
  id: TicketId,
  name: OwnerName,
  now: Time,
  edit events: List<Event>,
) {
  spec is_connected = (old @collector).is_up() and (old @owners).get(name)?.is_up() == true

  // The answer is counted and saved just if the ticket is waiting for it.
  claim if is_connected
      and (old @owners)[name].disk.last_saved(id) is some(answer)
      and (old @collector.disk).get(id) is some(ticket)
      and answer.notice == ticket.notice
      and ticket.is_live(now)
      and ticket.owners.has(name)
      and not ticket.has_heard(name) {
    @collector.disk[id].answers == ticket.answers + [answer]
  } else {
    @collector.disk.get(id) == (old @collector.disk).get(id)
  }

  claim every other: TicketId {
    other == id or @collector.disk.get(other) == (old @collector.disk).get(other)
  }

  // It sends nothing, starts no marking, and moves no retry of a ticket that's still waiting.
  claim identical(@in_flight, old @in_flight) and identical(@owners, old @owners)
  claim every other, ticket in @collector.disk {
    ticket.is_fully_answered() or @collector.due(other) == (old @collector).due(other)
  }

  if not @collector.is_up() {
    events.push(:call_not_made(name, id))
  } else if not @owners[name].is_up() {
    events.push(:call_missed(name, id))
  } else {
    events.push(:phoned(name, id))
    match @owners[name].disk.last_saved(id) {
      some(answer) => @deliver_answer(answer, now, edit events)
      none => events.push(:nothing_saved(name, id))
    }
  }
}
