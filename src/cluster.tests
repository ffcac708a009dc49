import ./samples { Company, answer_of, filing_of, garden, gas, notice_of, street }

fn last_sent(events: [Event]) -> PacketId {
  packets = events.filter_map(event => if event is :sent(packet, _) { packet } else { none })
  packets.last() else panic("something was sent")
}

test "a free answer that arrives after a redraw and a crash doesn't clear a dig over the main" {
  var cluster = Cluster.new([gas], none), events = List<Event>()
  cluster.draw(filing_of(garden), 0s, edit events)
  cluster.deliver(last_sent(events), 0s, edit events)
  late = last_sent(events)

  cluster.draw(filing_of(street), 1s, edit events)
  cluster.crash(:collector, edit events)
  cluster.restart(:collector, 2s, edit events)
  cluster.deliver(late, 2s, edit events)
  expect events.last() == :refused(answer_of("gas", 1, garden, :free), :not_current)
  expect not cluster.is_cleared("T1", 10s)

  cluster.deliver(last_sent(events), 3s, edit events)
  cluster.finish_marking("gas", "T1", 8s, edit events)
  cluster.deliver(last_sent(events), 8s, edit events)
  expect events.last() == :cleared(notice_of(2, street))
  expect cluster.is_cleared("T1", 10s)
}

test "a redraw while the collector is down ends the clearance, and is filed at the restart" {
  var cluster = Cluster.new([gas], none), events = List<Event>()
  cluster.draw(filing_of(garden), 0s, edit events)
  for _ in 0..2 { cluster.deliver(last_sent(events), 0s, edit events) }
  cluster.crash(:collector, edit events)
  expect cluster.is_cleared("T1", 10s)

  cluster.draw(filing_of(street), 1s, edit events)
  expect events.last() == :held(filing_of(street))
  expect not cluster.is_cleared("T1", 10s)

  cluster.restart(:collector, 2s, edit events)
  expect events.has(:withdrawn(notice_of(1, garden)))
  expect cluster.collector.disk["T1"].notice == notice_of(2, street)
  expect not cluster.is_cleared("T1", 10s)
}

test "a dropped notice is sent again, and a repeated answer counts once" {
  var cluster = Cluster.new([gas], none), events = List<Event>()
  cluster.draw(filing_of(garden), 0s, edit events)
  cluster.drop(last_sent(events), edit events)
  cluster.remind("T1", 1s, edit events)
  cluster.deliver(last_sent(events), 1s, edit events)

  cluster.repeat(last_sent(events), edit events)
  some(:repeated(second, _)) = events.last() else panic("it was repeated")
  cluster.deliver(second, 1s, edit events)
  cluster.deliver(last_sent(events), 1s, edit events)
  expect events.last() == :refused(answer_of("gas", 1, garden, :free), :repeated)
  expect cluster.is_cleared("T1", 10s)
}

test "requests that wait for the collector outlast every crash, and are all filed at the restart" {
  var cluster = Cluster.new([gas], none), events = List<Event>()
  ids = List.filled_by(each(1, 3, 20), n => "T{n}")
  cluster.crash(:collector, edit events)
  for ticket in ids {
    for boundary in [garden, street] {
      cluster.draw(Filing { ticket, boundary, owners: ["gas"] }, 0s, edit events)
    }
  }

  cluster.crash(:owner("gas"), edit events)
  cluster.crash(:collector, edit events)
  cluster.restart(:collector, 1s, edit events)
  for ticket in ids {
    notice = Notice { ticket, revision: 2, boundary: street }
    expect cluster.collector.disk[ticket].notice == notice
    expect events.any(event => event is :sent(_, message) and message == :notice("gas", notice))
  }
}

// Returns just what came of the call.
fn Cluster.phone_gas(edit self, now: Time) -> List<Event> {
  var events = List<Event>()
  @phone("T1", "gas", now, edit events)
  events
}

const phoned = Event.phoned("gas", "T1")
const free = answer_of("gas", 1, garden, :free)

test "an answer that's counted by phone outlasts a crash, and isn't counted again" {
  var cluster = Cluster.new([gas], none), events = List<Event>()
  cluster.draw(filing_of(garden), 0s, edit events)
  expect cluster.phone_gas(0s) == [phoned, :nothing_saved("gas", "T1")]
  cluster.deliver(last_sent(events), 0s, edit events)
  expect cluster.phone_gas(1s) == [phoned, :counted(free), :cleared(free.notice)]

  cluster.crash(:collector, edit events)
  cluster.restart(:collector, 2s, edit events)
  expect cluster.phone_gas(3s) == [phoned, :refused(free, :repeated)]
  cluster.deliver(last_sent(events), 4s, edit events)
  expect events.last() == :refused(free, :repeated)
  expect cluster.clearance("T1", 5s)?.answers == [free]
}

test "a call doesn't count an answer from before a redraw or a renewal" {
  var cluster = Cluster.new([gas], none), events = List<Event>()
  cluster.draw(filing_of(garden), 0s, edit events)
  cluster.deliver(last_sent(events), 0s, edit events)
  if each(true, false) {
    cluster.draw(filing_of(each(street, garden)), 1s, edit events)
  } else {
    cluster.renew("T1", 1s, edit events)
  }

  expect cluster.phone_gas(2s) == [phoned, :refused(free, :not_current)]
  expect not cluster.is_cleared("T1", 2s)
}

test "a call doesn't count an answer to an expired revision" {
  var cluster = Cluster.new([gas], 5s), events = List<Event>()
  cluster.draw(filing_of(garden), 0s, edit events)
  cluster.deliver(last_sent(events), 0s, edit events)
  expect cluster.phone_gas(5s) == [phoned, :refused(free, :expired)]
}

test "a call needs the collector, and then the owner, to be up" {
  var cluster = Cluster.new([gas], none), events = List<Event>()
  cluster.draw(filing_of(garden), 0s, edit events)
  cluster.deliver(last_sent(events), 0s, edit events)
  cluster.crash(:owner("gas"), edit events)
  expect cluster.phone_gas(1s) == [:call_missed("gas", "T1")]
  cluster.crash(:collector, edit events)
  expect cluster.phone_gas(2s) == [:call_not_made("gas", "T1")]
}

type OneOfFourTickets = first | second | third | fourth

// A move that needs a packet picks one of those in flight, by its position.
type Move =
  | draw(OneOfFourTickets, is_street: Bool, Company, List<Company>)
  | renew(OneOfFourTickets)
  | cancel(OneOfFourTickets)
  | phone(OneOfFourTickets, Company)
  | deliver(u8)
  | drop(u8)
  | repeat(u8)
  | remind(OneOfFourTickets)
  | finish_marking(Company, OneOfFourTickets)
  | crash(Company?)
  | restart(Company?)

fn node_of(company: Company?) -> Node {
  if company is some(owner) { :owner(owner.name) } else { :collector }
}

fn Cluster.pick(self, position: u8) -> PacketId? {
  if @in_flight.is_empty() { return none }
  @in_flight.keys()[Int(position) % @in_flight.size]
}

// The proof of `settled` says nothing about a call that panics, so this runs it.
test "every live ticket can clear after any moves" (moves: List<Move>) {
  validity: Duration? = each(none, 20s)
  var cluster =
    Cluster.new(Company.all.map(company => Utility { ..gas, name: company.name }), validity)
  var events = List<Event>(), now = 0s
  for move in moves {
    now += 3s
    match move {
      :draw(ticket, _, _, _) | :renew(ticket) | :cancel(ticket)
        if cluster.cancelled.has(ticket.name) => {}
      :draw(ticket, is_street, first, others) => {
        owners = Set.of(([first] + others).map(company => "{company.name}")).keys()
        boundary = if is_street { street } else { garden }
        cluster.draw(Filing { ticket: ticket.name, boundary, owners }, now, edit events)
      }
      :renew(ticket) => if cluster.requests.has(ticket.name) {
        cluster.renew(ticket.name, now, edit events)
      }
      :cancel(ticket) => if cluster.requests.has(ticket.name) {
        cluster.cancel(ticket.name, now, edit events)
      }
      :phone(ticket, company) => cluster.phone(ticket.name, company.name, now, edit events)
      :deliver(at) => if cluster.pick(at) is some(packet) {
        cluster.deliver(packet, now, edit events)
      }
      :drop(at) => if cluster.pick(at) is some(packet) { cluster.drop(packet, edit events) }
      :repeat(at) => if cluster.pick(at) is some(packet) { cluster.repeat(packet, edit events) }
      :remind(ticket) => cluster.remind(ticket.name, now, edit events)
      :finish_marking(company, ticket) =>
        cluster.finish_marking(company.name, ticket.name, now, edit events)
      :crash(company) => cluster.crash(node_of(company), edit events)
      :restart(company) => cluster.restart(node_of(company), now, edit events)
    }
  }

  ids = cluster.requests.keys().filter(id => not cluster.cancelled.has(id))
  for id in ids { cluster = settled(cluster, id, edit now) }
  expect ids.all(
    id => cluster.is_cleared(id, now) != has_passed(cluster.latest_request(id).expiry, now)
  )
}
