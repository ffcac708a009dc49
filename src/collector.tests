import ./samples { answer_of, garden, notice_of, street }

fn request(boundary: Boundary) -> Request {
  Request { filing: Filing { ticket: "T1", boundary, owners: ["gas", "water"] }, expiry: none }
}

fn with_open_ticket() -> Collector {
  var collector = Collector.start(Map(), 0s)
  _ = collector.file(request(garden), 0s)
  collector
}

test "only the owners who haven't answered are asked again" {
  var collector = with_open_ticket()
  expect collector.remind("T1", 0s)
    == Mailing { notice: notice_of(1, garden), owners: ["gas", "water"], again_at: 1s }
  expect collector.receive(answer_of("gas", 1, garden, :free), 0s) is :counted(_)
  expect collector.remind("T1", 999ms) is none
  expect collector.remind("T1", 1s)
    == Mailing { notice: notice_of(1, garden), owners: ["water"], again_at: 3s }
  expect collector.receive(answer_of("water", 1, garden, :free), 1s) is :counted(_)
  expect collector.remind("T1", 3s) is none
}

test "the wait doubles up to 30s, and a redraw starts it again" {
  var collector = with_open_ticket(), now = 0s
  for wait in [1s, 2s, 4s, 8s, 16s, 30s, 30s] {
    expect collector.remind("T1", now)?.again_at == now + wait
    now += wait
  }

  _ = collector.file(request(street), 70s)
  expect collector.remind("T1", 70s)
    == Mailing { notice: notice_of(2, street), owners: ["gas", "water"], again_at: 71s }
}

test "a restart carries on from the saved ticket" {
  var collector = with_open_ticket()
  _ = collector.file(request(street), 1s)
  :counted(saved) =
    collector.receive(answer_of("gas", 2, street, :marked), 1s) else panic("it counts")
  collector = Collector.start(Map.of_pairs([("T1", saved)]), 9s)
  expect collector.remind("T1", 9s)
    == Mailing { notice: notice_of(2, street), owners: ["water"], again_at: 10s }
  expect collector.receive(answer_of("water", 1, garden, :free), 9s) == :refused(:not_current)
  expect collector.file(request(garden), 10s).notice.revision == 3
}

test "an answer about an unknown ticket is refused" {
  var collector = Collector.start(Map(), 0s)
  expect collector.receive(answer_of("gas", 1, garden, :free), 0s) == :refused(:not_current)
}
