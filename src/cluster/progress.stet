// Shows that no run of faults can leave a ticket stuck. The program never calls this. It's here to
// be proved: it takes any cluster, plays the part of a settled network, and ends with a clearance.
part of cluster

// Brings the nodes back up, and lets one exchange with each owner get through. That moves `now` on.
pub fn settled(cluster: Cluster, id: TicketId, edit now: Time) -> Cluster {
  // Every cluster is caught up: it starts that way, and its methods keep it so.
  proved require cluster.is_caught_up() and cluster.requests.has(id)
  proved require not cluster.cancelled.has(id)
  claim result.clearance(id, now)?.notice.revision == cluster.latest_revision(id)
    or has_passed(cluster.latest_request(id).expiry, now)
  claim identical(result.requests, cluster.requests)
  claim terminates

  var after = cluster, events = List<Event>()
  after.restart(:collector, now, edit events)
  names = copy after.collector.disk[id].owners
  for index, name in names {
    invariant after.collector.is_up()
      and after.is_filed(id)
      and identical(after.requests, cluster.requests)
    invariant after.collector.disk[id].owners == names
    invariant not after.collector.disk[id].is_live(now)
      or every done in names[..index] { after.collector.disk[id].has_heard(done) }

    after.restart(:owner(name), now, edit events)
    if not after.collector.disk[id].has_heard(name) { exchange(edit after, id, name, edit now) }
  }

  after
}

// Waits for the collector's timer, and carries its notice to this owner and the answer back.
fn exchange(edit cluster: Cluster, id: TicketId, name: OwnerName, edit now: Time) {
  proved require cluster.collector.is_up() and cluster.owners.get(name)?.is_up() == true
  proved require cluster.collector.disk.get(id) is some(ticket)
    and ticket.owners.has(name)
    and not ticket.has_heard(name)
  claim cluster.collector.disk[id].has_heard(name) or not cluster.collector.disk[id].is_live(now)
  claim now >= old now
  claim cluster.collector.is_up() and identical(cluster.requests, old cluster.requests)
  claim carries_on(old cluster.collector.disk, cluster.collector.disk)
  claim cluster.collector.disk[id].notice == (old cluster.collector.disk)[id].notice

  var events = List<Event>()
  notice = copy cluster.collector.disk[id].notice
  due = cluster.collector.due(id) else return
  now = max(now, due)
  cluster.remind(id, now, edit events)

  notice_packet = cluster.packet_with(:notice(name, notice)) else return
  cluster.deliver(notice_packet, now, edit events)
  prove cluster.is_current(notice) and cluster.is_up(:owner(name))
  if cluster.owners[name].marking_ends(notice) is some(done_at) {
    now = max(now, done_at)
    cluster.finish_marking(name, id, now, edit events)
  }

  answer = cluster.owners[name].utility.answer_to(notice)
  prove cluster.has_sent(:answer(answer), events)
  answer_packet = cluster.packet_with(:answer(answer)) else return
  cluster.deliver(answer_packet, now, edit events)
}

fn Cluster.packet_with(self, message: Message) -> PacketId? {
  claim if result is some(packet) { @in_flight.get(packet) == message }
  claim if result is none {
    every _, carried in @in_flight { carried != message }
  }

  for packet, carried in @in_flight {
    if carried == message { return packet }
  }

  none
}
