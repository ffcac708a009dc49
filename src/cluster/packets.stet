// The packets in flight. Each stays here until the caller delivers or drops it.
part of cluster

pub fn Cluster.deliver(edit self, packet: PacketId, now: Time, edit events: List<Event>) {
  spec message = (old @in_flight)[packet]

  // An owner that's up responds to the current revision, whatever it has been sent before.
  claim if message is :notice(name, notice) and @is_current(notice) and @is_up(:owner(name)) {
    @has_responded(old self, name, notice, events)
  }

  // A collector that's up takes a listed owner's answer to the current revision, if that's live.
  claim if message is :answer(answer) and @is_current(answer.notice) and @collector.is_up() {
    ticket = @collector.disk[answer.notice.ticket]
    ticket.has_heard(answer.owner) or not ticket.owners.has(answer.owner) or not ticket.is_live(now)
  }

  // Nothing more is ever counted toward an expired revision or a cancelled ticket.
  claim every id, ticket in old @collector.disk {
    ticket.is_live(now) or @collector.disk.get(id) == ticket
  }

  claim if message is :notice(_, _) { identical(@collector, old @collector) }
  claim every id: TicketId {
    @collector.disk.get(id)?.notice == (old @collector.disk).get(id)?.notice
  }

  match @in_flight.swap_remove(packet) else panic("a packet leaves the network once") {
    :notice(name, notice) => @deliver_notice(name, notice, now, edit events)
    :answer(answer) => @deliver_answer(answer, now, edit events)
  }
}

pub fn Cluster.drop(edit self, packet: PacketId, edit events: List<Event>) {
  message = @in_flight.swap_remove(packet) else panic("a packet leaves the network once")
  events.push(:dropped(message))
}

// Adds a second copy of a packet.
pub fn Cluster.repeat(edit self, packet: PacketId, edit events: List<Event>) {
  message = @in_flight[packet]
  events.push(:repeated(@add_packet(message), message))
}

fn Cluster.send(edit self, message: Message, edit events: List<Event>) {
  proved require @is_genuine(message)
  claim @has_sent(message, events) and @only_adds_to(old self, events, old events)

  events.push(:sent(@add_packet(message), message))
}

fn Cluster.add_packet(edit self, message: Message) -> PacketId {
  proved require @is_genuine(message)

  packet = PacketId(@packets_made)
  @packets_made += 1
  @in_flight[packet] = message
  packet
}
