// All of the nodes, and the messages in flight between them.
//
// Nothing here decides what happens next, or when. The caller may deliver, drop, repeat, phone,
// crash and restart in any order, and the claims on Cluster hold whatever it does. Each call adds
// what came of it to `events`.
part cluster/requests        // The excavator draws, renews and cancels.
part cluster/clearance       // Whether the excavator may dig.
part cluster/collector_side  // The collector files, asks, counts and phones.
part cluster/owner_side      // An owner marks and answers.
part cluster/packets         // The network delivers, drops and repeats.
part cluster/recovery        // Nodes crash and restart.
part cluster/terms           // What the claims' words mean.
part cluster/progress        // The proof that no ticket gets stuck.

import ./collector { Filing, Request }
import ./events { Event, Message, Node, PacketId }
import ./hosts { CollectorHost, OwnerHost, carries_on }
import ./messages { Answer, Notice, OwnerName, TicketId, Time }
import ./owner { Utility, have_distinct_names }
import ./ticket { Clearance, Ticket, has_passed }

pub type Cluster {
  pub readonly collector: CollectorHost,
  pub readonly owners: Map<OwnerName, OwnerHost>,
  pub readonly validity: Duration?,  // How long a revision lasts, unless that's for ever.
  // The excavator's requests for each ticket, one for each revision. Any beyond the collector's
  // revision are waiting for it to restart.
  pub readonly requests: Map<TicketId, List<Request>> = Map(),
  pub readonly cancelled: Set<TicketId> = Set(),  // These too may be waiting for the collector.
  unfinished: Unfinished = Unfinished {},
  in_flight: Map<PacketId, Message> = Map(),
  packets_made: Int = 0,
}
  claim every name, host in @owners { host.utility.name == name }
  claim every method { @validity == old @validity }

  // No owner forgets any of its lines.
  claim every method {
    every name: OwnerName {
      @owners.get(name)?.utility == (old @owners).get(name)?.utility
    }
  }

  // A new packet never takes the place of one that's in flight.
  claim every packet, _ in @in_flight { Int(packet) < @packets_made }

  // No answer is made up, in the network or on a ticket.
  claim every _, message in @in_flight {
    if message is :answer(answer) { was_given(@owners, answer) }
  }
  claim every _, ticket in @collector.disk {
    every answer in ticket.answers { was_given(@owners, answer) }
  }
  claim every _, ticket in @collector.disk {
    if ticket.clearance is some(held) {
      every answer in held.answers { was_given(@owners, answer) }
    }
  }

  // No owner hears of a revision that the collector could forget. If one did, it would ignore the
  // collector's notices as outdated, for ever.
  claim every _, message in @in_flight {
    if message is :notice(_, notice) { has_reached(@collector.disk, notice) }
  }
  claim every _, host in @owners {
    every answer in host.disk.answers { has_reached(@collector.disk, answer.notice) }
  }
  claim every _, host in @owners {
    if host.memory is some(node) {
      every _, job in node.jobs { has_reached(@collector.disk, job.notice) }
    }
  }

  // Each saved ticket is what the excavator asked for in that revision.
  claim every id, made in @requests {
    not made.is_empty() and every request in made { request.filing.ticket == id }
  }
  claim every id, ticket in @collector.disk {
    @requests.get(id) is some(made)
      and made.get(ticket.notice.revision - 1) is some(request)
      and request.filing.boundary == ticket.notice.boundary
      and request.filing.owners == ticket.owners
      and request.expiry == ticket.expiry
  }

  // A cancellation is filed after all of the ticket's revisions, and is never undone.
  claim every id, ticket in @collector.disk {
    if ticket.is_cancelled {
      @cancelled.has(id) and @requests.get(id)?.size == ticket.notice.revision
    }
  }
  claim every method {
    every id in old @cancelled { @cancelled.has(id) }
  }
  claim every method except [cancel] { identical(@cancelled, old @cancelled) }

  // A renewal changes neither the boundary nor the owners.
  claim every _, made in @requests { renewals_change_nothing(made) }

  // A saved clearance expires with its own request, and has only been carried through renewals.
  claim every id, ticket in @collector.disk {
    if ticket.clearance is some(held) and @requests.get(id) is some(made) {
      made.get(held.notice.revision - 1) is some(request)
        and request.expiry == held.expiry
        and is_only_renewed(made, held.notice.revision, ticket.notice.revision)
    }
  }

  // Nothing that the collector has saved is lost or rolled back.
  claim every method { carries_on(old @collector.disk, @collector.disk) }

  // Nor is any request, and only the excavator adds one. Clearance is judged by the latest request,
  // so losing one could bring back a clearance that it withdrew.
  claim every method {
    every id, made in old @requests {
      @requests.get(id) is some(later) and made.is_prefix_of(later)
    }
  }
  claim every method except [draw, renew, submit] { identical(@requests, old @requests) }

  // Until the excavator redraws or cancels, a clearance only gives way to a later revision's.
  claim every method {
    every id: TicketId {
      if (old self).last_clearance(id) is some(before)
          and not @cancelled.has(id)
          and is_only_renewed(@requests[id], before.notice.revision, @latest_revision(id)) {
        @last_clearance(id) is some(after)
          and (after == before or after.notice.revision > before.notice.revision)
      }
    }
  }

  // Only a crash takes a node down.
  claim every method except [crash] {
    (@collector.is_up() or not (old @collector).is_up())
      and every name, host in old @owners { not host.is_up() or @owners.get(name)?.is_up() == true }
  }

  // A restart has nothing to do for a ticket that the index of unfinished ones leaves out.
  claim every id in @unfinished.tickets { @requests.has(id) }
  claim every id, _ in @requests {
    @unfinished.tickets.has(id) or @is_done_with(id, @unfinished.last_restart)
  }

  // A request only ever waits while the collector is down.
  claim every pub method {
    if (old self).is_caught_up() { @is_caught_up() }
  }

pub fn Cluster.new(utilities: [Utility], validity: Duration?) -> Cluster {
  // A second owner of the same name would take the place of the first, and of its lines.
  proved require have_distinct_names(utilities)
  claim every utility in utilities { result.owners.get(utility.name)?.utility == utility }
  claim result.requests.is_empty() and result.cancelled.is_empty() and result.is_caught_up()
  claim result.validity == validity

  var owners = Map<OwnerName, OwnerHost>()
  for utility in utilities { owners[utility.name] = OwnerHost.new(utility) }
  Cluster { collector: CollectorHost.new(), owners, validity }
}

pub fn Cluster.is_up(self, node: Node) -> Bool {
  match node {
    :collector => @collector.is_up()
    :owner(name) => @owners[name].is_up()
  }
}
