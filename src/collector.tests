import ./samples { answer_of, garden, notice_of, request_of, street }

const both: Owners = ["gas", "water"]

fn with_open_ticket() -> (Collector, Map<TicketId, Ticket>) {
  var collector = Collector.start(0s), disk = Map<TicketId, Ticket>()
  _ = collector.file(edit disk, request_of(garden, both), 0s)
  (collector, disk)
}

test "only the owners who haven't answered are asked again" {
  var (collector, disk) = with_open_ticket()
  expect collector.remind(disk["T1"], 0s)
    == Mailing { notice: notice_of(1, garden), owners: both, again_at: 1s }
  expect collector.receive(edit disk, answer_of("gas", 1, garden, :free), 0s) is :counted(_)
  expect collector.remind(disk["T1"], 999ms) is none
  expect collector.remind(disk["T1"], 1s)
    == Mailing { notice: notice_of(1, garden), owners: ["water"], again_at: 3s }
  expect collector.receive(edit disk, answer_of("water", 1, garden, :free), 1s) is :counted(_)
  expect collector.remind(disk["T1"], 3s) is none
}

test "the wait doubles up to 30s, and a redraw starts it again" {
  var (collector, disk) = with_open_ticket()
  var now = 0s
  for wait in [1s, 2s, 4s, 8s, 16s, 30s, 30s] {
    expect collector.remind(disk["T1"], now)?.again_at == now + wait
    now += wait
  }

  _ = collector.file(edit disk, request_of(street, both), 70s)
  expect collector.remind(disk["T1"], 70s)
    == Mailing { notice: notice_of(2, street), owners: both, again_at: 71s }
}

test "a restart carries on from the saved ticket" {
  var (collector, disk) = with_open_ticket()
  _ = collector.file(edit disk, request_of(street, both), 1s)
  expect collector.receive(edit disk, answer_of("gas", 2, street, :marked), 1s) is :counted(_)
  collector = Collector.start(9s)
  expect collector.remind(disk["T1"], 9s)
    == Mailing { notice: notice_of(2, street), owners: ["water"], again_at: 10s }
  expect collector.receive(edit disk, answer_of("water", 1, garden, :free), 9s)
    == :refused(:not_current)
  expect collector.file(edit disk, request_of(garden, both), 10s).notice.revision == 3
}

test "a cancelled ticket is neither asked about nor answered" {
  var (collector, disk) = with_open_ticket()
  expect collector.cancel(edit disk, "T1").is_cancelled
  expect collector.remind(disk["T1"], 0s) is none
  expect collector.receive(edit disk, answer_of("gas", 1, garden, :free), 0s)
    == :refused(:cancelled)
}

test "an answer about an unknown ticket is refused" {
  var collector = Collector.start(0s), disk = Map<TicketId, Ticket>()
  expect collector.receive(edit disk, answer_of("gas", 1, garden, :free), 0s)
    == :refused(:not_current)
}
