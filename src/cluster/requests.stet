// The excavator's requests and cancellations. They're kept here, so they outlast any crash, and the
// collector files them as soon as it's up.
part of cluster

// The revision that the excavator last asked for, which the collector may have yet to file.
pub fn Cluster.latest_revision(self, id: TicketId) -> Int {
  require @requests.has(id)

  // Other claims rest on this being the number of the ticket's last request.
  claim @requests[id].get(result - 1) is not none and @requests[id].get(result) is none

  @requests[id].size
}

pub fn Cluster.latest_request(self, id: TicketId) -> read Request {
  made = @requests[id]
  made[made.size - 1]
}

pub fn Cluster.is_latest_revision_filed(self, id: TicketId) -> Bool {
  @collector.disk.get(id)?.notice.revision == @latest_revision(id)
}

// Returns the owners who have yet to answer the latest revision. Until it's filed, that's all of
// them.
pub fn Cluster.awaited(self, id: TicketId) -> List<OwnerName> {
  if not @is_latest_revision_filed(id) { return @latest_request(id).filing.owners }
  @collector.disk[id].awaited()
}

// The excavator opens or redraws a ticket.
pub fn Cluster.draw(edit self, filing: Filing, now: Time, edit events: List<Event>) {
  require not @cancelled.has(filing.ticket)
  claim @requests[filing.ticket]
    == ((old @requests).get(filing.ticket) else [])
      + [Request { filing, expiry: @validity.map(span => now + span) }]
  claim every other: TicketId {
    other == filing.ticket or @requests.get(other) == (old @requests).get(other)
  }

  // Any earlier clearance is gone at once, even if the collector is down.
  claim every at: Time { not @is_cleared(filing.ticket, at) }

  claim @is_unseen(filing.ticket, @latest_revision(filing.ticket))

  // A collector that's up sends the new revision out at once.
  claim if @collector.is_up() { @has_asked(filing.ticket, now, events) }

  events.push(:draw_requested(filing))
  @submit(filing, now, edit events, is_renewal: false)
}

// The excavator asks for fresh answers about the same boundary.
pub fn Cluster.renew(edit self, id: TicketId, now: Time, edit events: List<Event>) {
  require @requests.has(id) and not @cancelled.has(id)
  claim @requests[id]
    == (old @requests)[id] + [
      Request {
        filing: (old self).latest_request(id).filing,
        expiry: @validity.map(span => now + span),
        is_renewal: true,
      },
    ]
  claim every other: TicketId {
    other == id or @requests.get(other) == (old @requests).get(other)
  }

  // The clearance that the excavator has is neither shortened nor lengthened.
  claim every at: Time { @clearance(id, at) == (old self).clearance(id, at) }

  claim @is_unseen(id, @latest_revision(id))
  claim if @collector.is_up() { @has_asked(id, now, events) }

  events.push(:renewal_requested(id))
  @submit(@latest_request(id).filing, now, edit events, is_renewal: true)
}

// The excavator gives the ticket up for good.
pub fn Cluster.cancel(edit self, id: TicketId, now: Time, edit events: List<Event>) {
  require @requests.has(id)
  claim every other: TicketId {
    @cancelled.has(other) == (other == id or (old @cancelled).has(other))
  }

  // Any clearance is gone at once, even if the collector is down.
  claim every at: Time { not @is_cleared(id, at) }

  events.push(:cancellation_requested(id))
  @cancelled.add(id)
  @unfinished.tickets.add(id)
  if @collector.is_up() {
    @catch_up(id, now, edit events)
  } else {
    events.push(:cancellation_held(id))
  }
}

fn Cluster.submit(
  edit self,
  filing: Filing,
  now: Time,
  edit events: List<Event>,
  is_renewal: Bool,
) {
  proved require not @cancelled.has(filing.ticket)
  proved require not is_renewal or @requests.get(filing.ticket)?.last()?.filing == filing

  expiry = @validity.map(span => now + span)
  @requests.get_or_insert(filing.ticket, []).push(Request { filing, expiry, is_renewal })
  @unfinished.tickets.add(filing.ticket)
  if expiry is some(due) {
    revision = @latest_revision(filing.ticket)
    events.push(
      :expiry_set(Notice { ticket: filing.ticket, revision, boundary: filing.boundary }, due)
    )
  }

  if @collector.is_up() {
    @catch_up(filing.ticket, now, edit events)
  } else {
    events.push(:held(filing))
  }
}
