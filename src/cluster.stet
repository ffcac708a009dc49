// All of the nodes, and the messages in flight between them.
//
// Nothing here decides what happens next, or when. The caller may deliver, drop, repeat, phone,
// crash and restart in any order, and the claims on Cluster hold whatever it does. Each call adds
// what came of it to `events`.
part cluster/requests   // The excavator draws, renews and cancels.
part cluster/clearance  // Whether the excavator may dig.
part cluster/terms      // What the claims' words mean.
part cluster/progress   // The proof that no ticket gets stuck.

import ./collector { Filing, Request }
import ./events { Event, Message, Node, PacketId }
import ./hosts { CollectorHost, OwnerHost, carries_on }
import ./messages { Answer, Notice, OwnerName, TicketId, Time }
import ./owner { Utility, have_distinct_names }
import ./ticket { Clearance, Ticket, has_passed }

pub type Cluster {
  pub readonly collector: CollectorHost,
  pub readonly owners: Map<OwnerName, OwnerHost>,
  pub readonly validity: Duration?,  // How long a revision lasts, unless that's for ever.
  // The excavator's requests for each ticket, one for each revision. Any beyond the collector's
  // revision are waiting for it to restart.
  pub readonly requests: Map<TicketId, List<Request>> = Map(),
  pub readonly cancelled: Set<TicketId> = Set(),  // These too may be waiting for the collector.
  // An index of the tickets that the collector may have work on when it restarts, which is kept
  // with the requests. Each restart takes out those that are done with, and a request puts one
  // back.
  unfinished: Set<TicketId> = Set(),
  last_restart: Time = 0s,  // The collector's.
  in_flight: Map<PacketId, Message> = Map(),
  packets_made: Int = 0,
}
  claim every name, host in @owners { host.utility.name == name }
  claim every method { @validity == old @validity }

  // No owner forgets any of its lines.
  claim every method {
    every name: OwnerName {
      @owners.get(name)?.utility == (old @owners).get(name)?.utility
    }
  }

  // A new packet never takes the place of one that's in flight.
  claim every packet, _ in @in_flight { Int(packet) < @packets_made }

  // No answer is made up, in the network or on a ticket.
  claim every _, message in @in_flight {
    if message is :answer(answer) { was_given(@owners, answer) }
  }
  claim every _, ticket in @collector.disk {
    every answer in ticket.answers { was_given(@owners, answer) }
  }
  claim every _, ticket in @collector.disk {
    if ticket.clearance is some(held) {
      every answer in held.answers { was_given(@owners, answer) }
    }
  }

  // No owner hears of a revision that the collector could forget. If one did, it would ignore the
  // collector's notices as outdated, for ever.
  claim every _, message in @in_flight {
    if message is :notice(_, notice) { has_reached(@collector.disk, notice) }
  }
  claim every _, host in @owners {
    every answer in host.disk { has_reached(@collector.disk, answer.notice) }
  }
  claim every _, host in @owners {
    if host.memory is some(node) {
      every _, job in node.jobs { has_reached(@collector.disk, job.notice) }
    }
  }

  // Each saved ticket is what the excavator asked for in that revision.
  claim every id, made in @requests {
    not made.is_empty() and every request in made { request.filing.ticket == id }
  }
  claim every id, ticket in @collector.disk {
    @requests.get(id) is some(made)
      and made.get(ticket.notice.revision - 1) is some(request)
      and request.filing.boundary == ticket.notice.boundary
      and request.filing.owners == ticket.owners
      and request.expiry == ticket.expiry
  }

  // A cancellation is filed after all of the ticket's revisions, and is never undone.
  claim every id, ticket in @collector.disk {
    if ticket.is_cancelled {
      @cancelled.has(id) and @requests.get(id)?.size == ticket.notice.revision
    }
  }
  claim every method {
    every id in old @cancelled { @cancelled.has(id) }
  }
  claim every method except [cancel] { identical(@cancelled, old @cancelled) }

  // A renewal changes neither the boundary nor the owners.
  claim every _, made in @requests { renewals_change_nothing(made) }

  // A saved clearance expires with its own request, and has only been carried through renewals.
  claim every id, ticket in @collector.disk {
    if ticket.clearance is some(held) and @requests.get(id) is some(made) {
      made.get(held.notice.revision - 1) is some(request)
        and request.expiry == held.expiry
        and is_only_renewed(made, held.notice.revision, ticket.notice.revision)
    }
  }

  // Nothing that the collector has saved is lost or rolled back.
  claim every method { carries_on(old @collector.disk, @collector.disk) }

  // Nor is any request, and only the excavator adds one. Clearance is judged by the latest request,
  // so losing one could bring back a clearance that it withdrew.
  claim every method {
    every id, made in old @requests {
      @requests.get(id) is some(later) and made.is_prefix_of(later)
    }
  }
  claim every method except [draw, renew, submit] { identical(@requests, old @requests) }

  // Until the excavator redraws or cancels, a clearance only gives way to a later revision's.
  claim every method {
    every id: TicketId {
      if (old self).last_clearance(id) is some(before)
          and not @cancelled.has(id)
          and is_only_renewed(@requests[id], before.notice.revision, @requests[id].size) {
        @last_clearance(id) is some(after)
          and (after == before or after.notice.revision > before.notice.revision)
      }
    }
  }

  // Only a crash takes a node down.
  claim every method except [crash] {
    (@collector.is_up() or not (old @collector).is_up())
      and every name, host in old @owners { not host.is_up() or @owners.get(name)?.is_up() == true }
  }

  // A restart has nothing to do for a ticket that the index leaves out.
  claim every id in @unfinished { @requests.has(id) }
  claim every id, _ in @requests { @unfinished.has(id) or @is_done_with(id, @last_restart) }

  // A request only ever waits while the collector is down.
  claim every pub method {
    if (old self).is_caught_up() { @is_caught_up() }
  }

// Whether the collector has nothing left to file or to ask about, until there's another request.
fn Cluster.is_done_with(self, id: TicketId, now: Time) -> Bool {
  ticket = @collector.disk.get(id) else return false
  @requests.get(id)?.size == ticket.notice.revision
    and ticket.is_cancelled == @cancelled.has(id)
    and (ticket.is_fully_answered() or not ticket.is_live(now))
}

pub fn Cluster.new(utilities: [Utility], validity: Duration?) -> Cluster {
  // A second owner of the same name would take the place of the first, and of its lines.
  proved require have_distinct_names(utilities)
  claim every utility in utilities { result.owners.get(utility.name)?.utility == utility }
  claim result.requests.is_empty() and result.cancelled.is_empty() and result.is_caught_up()
  claim result.validity == validity

  var owners = Map<OwnerName, OwnerHost>()
  for utility in utilities { owners[utility.name] = OwnerHost.new(utility) }
  Cluster { collector: CollectorHost.new(), owners, validity }
}

pub fn Cluster.is_up(self, node: Node) -> Bool {
  match node {
    :collector => @collector.is_up()
    :owner(name) => @owners[name].is_up()
  }
}

// Files the requests for this ticket that the collector hasn't had, and has it send the ticket out.
fn Cluster.catch_up(edit self, id: TicketId, now: Time, edit events: List<Event>) {
  claim @collector.disk.get(id) == (old @collector.disk).get(id)
    or @collector.disk[id].answers.is_empty()
    or (@cancelled.has(id)
      and (old @collector.disk).get(id)?.answers == @collector.disk[id].answers)
  claim @is_filed(id) and @last_clearance(id) == (old self).last_clearance(id)
  claim if not (old self).is_filed(id) or (old @collector).due(id) == now {
    @has_asked(id, now, events)
  }

  // Everything else is left as it was.
  claim @only_adds_to(old self, events, old events)
  claim @collector.is_up() == (old @collector).is_up()
  claim every other: TicketId {
    other == id
      or (@collector.disk.get(other) == (old @collector.disk).get(other)
        and @collector.due(other) == (old @collector).due(other))
  }

  while @requests[id].get(@collector.disk.get(id)?.notice.revision else 0) is some(request) {
    decreases @requests[id].size - (@collector.disk.get(id)?.notice.revision else 0)
    invariant @collector.is_up() == (old @collector).is_up()

    // The prover can find this by itself, but takes a long search to.
    invariant every other: TicketId {
      other == id
        or (@collector.disk.get(other) == (old @collector.disk).get(other)
          and @collector.due(other) == (old @collector).due(other))
    }

    invariant @last_clearance(id) == (old self).last_clearance(id)
    invariant identical(self, old self)
      or (@collector.due(id) == now
        and not @collector.disk[id].is_fully_answered()
        and not (old self).is_filed(id))

    if not request.is_renewal { @report_withdrawal(id, now, edit events) }
    ticket = @collector.file(request, now) else panic("the collector is up")
    events.push(:filed(ticket.notice, ticket.owners))
  }

  if @cancelled.has(id) and not @collector.disk[id].is_cancelled {
    @report_withdrawal(id, now, edit events)
    _ = @collector.cancel(id) else panic("the collector is up")
    events.push(:cancelled(id))
  }

  prove @is_filed(id)
  @remind(id, now, edit events)
}

fn Cluster.report_withdrawal(self, id: TicketId, now: Time, edit events: List<Event>) {
  if @collector.disk.get(id)?.clearance is some(ended) and not has_passed(ended.expiry, now) {
    events.push(:withdrawn(ended.notice))
  }
}

// The collector's timer for this ticket goes off.
pub fn Cluster.remind(edit self, id: TicketId, now: Time, edit events: List<Event>) {
  // A ticket that's due is sent out, and the timer is set again.
  claim if (old @collector).due(id) is some(due) and due <= now and @collector.disk.has(id) {
    @has_asked(id, now, events)
  }

  // Everything else is left as it was.
  claim @only_adds_to(old self, events, old events)
  claim identical(@collector.disk, old @collector.disk) and identical(@owners, old @owners)
  claim @collector.is_up() == (old @collector).is_up()
  claim every other: TicketId {
    other == id or @collector.due(other) == (old @collector).due(other)
  }

  mailing = @collector.remind(id, now) else return
  for index, name in mailing.owners {
    invariant every done in mailing.owners[..index] {
      @has_sent(:notice(done, mailing.notice), events)
    }

    @send(:notice(name, mailing.notice), edit events)
  }

  events.push(:retry_set(id, mailing.again_at))
}

// An owner's timer for this ticket goes off.
pub fn Cluster.finish_marking(
  edit self,
  name: OwnerName,
  id: TicketId,
  now: Time,
  edit events: List<Event>,
) {
  // A crew that's done has its answer sent.
  claim every notice: Notice {
    if notice.ticket == id
        and (old @owners)[name].marking_ends(notice) is some(done_at)
        and done_at <= now {
      @has_sent(:answer(@owners[name].utility.answer_to(notice)), events)
    }
  }

  claim identical(@collector, old @collector)

  answer = @owners[name].finish_marking(id, now) else return
  events.push(:answered(answer))
  @send(:answer(answer), edit events)
}

// The collector rings an owner, who reads out the last answer that it saved for this ticket. That
// may be out of date, so it's judged like any that comes over the network.
pub fn Cluster.phone(
  edit self,
  id: TicketId,
  name: OwnerName,
  now: Time,
  edit events: List<Event>,
) {
  spec is_connected = (old @collector).is_up() and (old @owners).get(name)?.is_up() == true

  // The answer is counted and saved just if the ticket is waiting for it.
  claim if is_connected
      and (old @owners)[name].last_saved(id) is some(answer)
      and (old @collector.disk).get(id) is some(ticket)
      and answer.notice == ticket.notice
      and ticket.is_live(now)
      and ticket.owners.has(name)
      and not ticket.has_heard(name) {
    @collector.disk[id].answers == ticket.answers + [answer]
  } else {
    @collector.disk.get(id) == (old @collector.disk).get(id)
  }

  claim every other: TicketId {
    other == id or @collector.disk.get(other) == (old @collector.disk).get(other)
  }

  // It sends nothing, starts no marking, and moves no retry of a ticket that's still waiting.
  claim identical(@in_flight, old @in_flight) and identical(@owners, old @owners)
  claim every other, ticket in @collector.disk {
    ticket.is_fully_answered() or @collector.due(other) == (old @collector).due(other)
  }

  if not @collector.is_up() {
    events.push(:call_not_made(name, id))
  } else if not @owners[name].is_up() {
    events.push(:call_missed(name, id))
  } else {
    events.push(:phoned(name, id))
    match @owners[name].last_saved(id) {
      some(answer) => @deliver_answer(answer, now, edit events)
      none => events.push(:nothing_saved(name, id))
    }
  }
}

pub fn Cluster.crash(edit self, node: Node, edit events: List<Event>) {
  // A crash neither ends a clearance nor brings one back.
  claim every id: TicketId { @last_clearance(id) == (old self).last_clearance(id) }

  if not @is_up(node) { return }
  match node {
    :collector => @collector.crash()
    :owner(name) => @owners[name].crash()
  }

  events.push(:crashed(node))
}

pub fn Cluster.restart(edit self, node: Node, now: Time, edit events: List<Event>) {
  require now >= @last_restart  // Otherwise a ticket that had expired could be live again.

  // A restart neither ends a clearance nor brings one back.
  claim every id: TicketId { @last_clearance(id) == (old self).last_clearance(id) }

  claim @is_up(node)
  claim if node is :owner(_) { identical(@collector, old @collector) }

  // The collector files every request that was waiting, and asks again about every ticket that
  // hasn't cleared.
  claim if node == :collector and not (old @collector).is_up() {
    every id, _ in @requests {
      @is_filed(id) and (@collector.disk[id].is_fully_answered() or @has_asked(id, now, events))
    }
  }

  if @is_up(node) { return }
  events.push(:restarted(node))
  match node {
    :owner(name) => @owners[name].restart()
    :collector => {
      @collector.restart(now)
      @last_restart = now
      ids = @unfinished.keys().sorted_by(id => @requests.position(id) else panic("it's open"))
      for index, id in ids {
        invariant every done in ids[..index] {
          @is_filed(done)
            and (@collector.disk[done].is_fully_answered() or @has_asked(done, now, events))
        }

        invariant every left in ids[index..] {
          not @is_filed(left)
            or @collector.disk[left].is_fully_answered()
            or @collector.due(left) == now
        }

        @catch_up(id, now, edit events)
      }

      @unfinished = Set.of(ids.filter(id => not @is_done_with(id, now)))
    }
  }
}

pub fn Cluster.deliver(edit self, packet: PacketId, now: Time, edit events: List<Event>) {
  spec message = (old @in_flight)[packet]

  // An owner that's up responds to the current revision, whatever it has been sent before.
  claim if message is :notice(name, notice) and @is_current(notice) and @is_up(:owner(name)) {
    @has_responded(old self, name, notice, events)
  }

  // A collector that's up takes a listed owner's answer to the current revision, if that's live.
  claim if message is :answer(answer) and @is_current(answer.notice) and @collector.is_up() {
    ticket = @collector.disk[answer.notice.ticket]
    ticket.has_heard(answer.owner) or not ticket.owners.has(answer.owner) or not ticket.is_live(now)
  }

  // Nothing more is ever counted toward an expired revision or a cancelled ticket.
  claim every id, ticket in old @collector.disk {
    ticket.is_live(now) or @collector.disk.get(id) == ticket
  }

  claim if message is :notice(_, _) { identical(@collector, old @collector) }
  claim every id: TicketId {
    @collector.disk.get(id)?.notice == (old @collector.disk).get(id)?.notice
  }

  match @in_flight.swap_remove(packet) else panic("a packet leaves the network once") {
    :notice(name, notice) => @deliver_notice(name, notice, now, edit events)
    :answer(answer) => @deliver_answer(answer, now, edit events)
  }
}

pub fn Cluster.drop(edit self, packet: PacketId, edit events: List<Event>) {
  message = @in_flight.swap_remove(packet) else panic("a packet leaves the network once")
  events.push(:dropped(message))
}

// Adds a second copy of a packet.
pub fn Cluster.repeat(edit self, packet: PacketId, edit events: List<Event>) {
  message = @in_flight[packet]
  events.push(:repeated(@add_packet(message), message))
}

fn Cluster.deliver_notice(
  edit self,
  name: OwnerName,
  notice: Notice,
  now: Time,
  edit events: List<Event>,
) {
  proved require has_reached(@collector.disk, notice)
  claim if @is_current(notice) and @is_up(:owner(name)) {
    @has_responded(old self, name, notice, events)
  }

  match @owners[name].receive(notice, now) {
    none => events.push(:missed(:notice(name, notice)))
    some(:answer(answer)) => {
      events.push(:answered(answer))
      @send(:answer(answer), edit events)
    }
    some(:answer_again(answer)) => @send(:answer(answer), edit events)
    some(:start_marking(done_at)) => events.push(:marking(name, notice, done_at))
    some(:still_marking) => {}
    some(:outdated) => events.push(:ignored(name, notice))
  }
}

fn Cluster.deliver_answer(edit self, answer: Answer, now: Time, edit events: List<Event>) {
  proved require was_given(@owners, answer)

  match @collector.receive(answer, now) {
    none => events.push(:missed(:answer(answer)))
    some(:refused(refusal)) => events.push(:refused(answer, refusal))
    some(:counted(ticket)) => {
      events.push(:counted(answer))
      if ticket.is_fully_answered() { events.push(:cleared(ticket.notice)) }
    }
  }
}

fn Cluster.send(edit self, message: Message, edit events: List<Event>) {
  proved require @is_genuine(message)
  claim @has_sent(message, events) and @only_adds_to(old self, events, old events)

  events.push(:sent(@add_packet(message), message))
}

fn Cluster.add_packet(edit self, message: Message) -> PacketId {
  proved require @is_genuine(message)

  packet = PacketId(@packets_made)
  @packets_made += 1
  @in_flight[packet] = message
  packet
}
