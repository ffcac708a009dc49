// Crashes and restarts, and how the collector picks up its work after one.
part of cluster

// An index of the tickets that the collector may have work on when it restarts, so that those that
// are done with don't slow it down. It's kept with the requests. A request or a cancellation puts
// its ticket in, and each restart takes out those that are done with.
type Unfinished {
  tickets: Set<TicketId> = Set(),
  last_restart: Time = 0s,  // The collector's.
}

pub fn Cluster.crash(edit self, node: Node, edit events: List<Event>) {
  // A crash neither ends a clearance nor brings one back.
  claim every id: TicketId { @last_clearance(id) == (old self).last_clearance(id) }

  if not @is_up(node) { return }
  match node {
    :collector => @collector.crash()
    :owner(name) => @owners[name].crash()
  }

  events.push(:crashed(node))
}

pub fn Cluster.restart(edit self, node: Node, now: Time, edit events: List<Event>) {
  // Otherwise a ticket that had expired could be live again.
  require now >= @unfinished.last_restart

  // A restart neither ends a clearance nor brings one back.
  claim every id: TicketId { @last_clearance(id) == (old self).last_clearance(id) }

  claim @is_up(node)
  claim if node is :owner(_) { identical(@collector, old @collector) }

  // The collector files every request that was waiting, and asks again about every ticket that
  // hasn't cleared.
  claim if node == :collector and not (old @collector).is_up() {
    every id, _ in @requests { @has_resumed(id, now, events) }
  }

  if @is_up(node) { return }
  events.push(:restarted(node))
  match node {
    :owner(name) => @owners[name].restart()
    :collector => @recover_collector(now, edit events)
  }
}

// Restarts the collector, which takes the unfinished tickets in the order opened.
fn Cluster.recover_collector(edit self, now: Time, edit events: List<Event>) {
  proved require now >= @unfinished.last_restart
  claim @collector.is_up()
  claim every id: TicketId { @last_clearance(id) == (old self).last_clearance(id) }
  claim every id, _ in @requests { @has_resumed(id, now, events) }

  @collector.restart(now)
  @unfinished.last_restart = now
  ids = @unfinished.tickets.keys().sorted_by(id => @requests.position(id) else panic("it's open"))
  for index, id in ids {
    invariant every done in ids[..index] { @has_resumed(done, now, events) }
    invariant every left in ids[index..] {
      not @is_filed(left)
        or @collector.disk[left].is_fully_answered()
        or @collector.due(left) == now
    }

    @catch_up(id, now, edit events)
  }

  @unfinished.tickets = Set.of(ids.filter(id => not @is_done_with(id, now)))
}

// Whether the collector has nothing left to file or to ask about, until there's another request.
fn Cluster.is_done_with(self, id: TicketId, now: Time) -> Bool {
  ticket = @collector.disk.get(id) else return false
  ticket.notice.revision == @latest_revision(id)
    and ticket.is_cancelled == @cancelled.has(id)
    and (ticket.is_fully_answered() or not ticket.is_live(now))
}
