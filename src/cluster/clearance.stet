// Whether the excavator may dig. That depends on what the collector has saved, and on any redraw or
// cancellation that it has yet to file.
part of cluster

// Whether the excavator has ended any clearance that this saved ticket holds.
fn Cluster.is_withdrawn(self, ticket: Ticket) -> Bool {
  id = ticket.notice.ticket
  @cancelled.has(id)
    or @requests[id][ticket.notice.revision..].any(request => not request.is_renewal)
}

// Returns the latest revision to clear, unless the excavator has ended that. It may have expired.
pub fn Cluster.last_clearance(self, id: TicketId) -> read Clearance? {
  ticket = try @collector.disk.get(id)
  held = try ticket.clearance
  if @is_withdrawn(ticket) { none } else { held }
}

// Returns the clearance on which the excavator may dig.
pub fn Cluster.clearance(self, id: TicketId, now: Time) -> read Clearance? {
  // Every owner in the excavator's latest request has answered the cleared revision, which has the
  // latest boundary, and none has called that free of lines that run through it.
  claim if result is some(held) {
    latest = @latest_request(id).filing
    every name in latest.owners {
      any answer in @owners[name].disk.answers {
        answer.notice
            == Notice { ticket: id, revision: held.notice.revision, boundary: latest.boundary }
          and held.answers.has(answer)
          and (answer.finding == :marked) == @owners[name].utility.is_affected(latest.boundary)
      }
    }
  }

  // That revision hasn't expired, and every request since has been a renewal.
  claim if result is some(held) {
    held.expiry == @requests[id][held.notice.revision - 1].expiry
      and (if held.expiry is some(end) { now < end })
      and is_only_renewed(@requests[id], held.notice.revision, @latest_revision(id))
  }

  claim if @cancelled.has(id) { result is none }

  // And nothing else holds a clearance back.
  claim if @collector.disk.get(id)?.clearance is some(held)
      and not @cancelled.has(id)
      and (if held.expiry is some(end) { now < end })
      and is_only_renewed(@requests[id], held.notice.revision, @latest_revision(id)) {
    result == held
  }

  held = try @last_clearance(id)
  proof renewals_keep_the_filing(
    @requests[id],
    @collector.disk[id].notice.revision,
    @latest_revision(id),
  )
  if has_passed(held.expiry, now) { none } else { held }
}

// Whether the excavator may dig.
pub fn Cluster.is_cleared(self, id: TicketId, now: Time) -> Bool { @clearance(id, now) is not none }

// The excavator's timer for this revision goes off. This only reports the expiry, which takes
// effect by the clock alone.
pub fn Cluster.report_expiry(self, notice: Notice, edit events: List<Event>) {
  was_standing = @collector.disk.get(notice.ticket) is some(ticket)
    and ticket.clearance?.notice == notice
    and not @is_withdrawn(ticket)
  is_latest = notice.revision == @latest_revision(notice.ticket)
  if was_standing or (is_latest and not @cancelled.has(notice.ticket)) {
    events.push(:expired(notice))
  }
}
