import ./collector { Filing }
import ./ground { Boundary }
import ./samples { answer_of, garden, gas, notice_of, street }

fn request(boundary: Boundary) -> Request {
  Request { filing: Filing { ticket: "T1", boundary, owners: ["gas"] }, expiry: none }
}

test "a collector's crash doesn't bring back a withdrawn clearance" {
  var host = CollectorHost.new()
  _ = host.file(request(garden), 0s)
  expect host.receive(answer_of("gas", 1, garden, :free), 0s) is some(:counted(_))
  expect host.disk["T1"].is_cleared()
  _ = host.file(request(street), 1s)

  host.crash()
  expect host.receive(answer_of("gas", 2, street, :marked), 2s) is none
  expect host.remind("T1", 2s) is none

  host.restart(3s)
  expect host.receive(answer_of("gas", 1, garden, :free), 3s) == :refused(:not_current)
  expect not host.disk["T1"].is_cleared()
  expect host.remind("T1", 3s)?.notice == notice_of(2, street)
}

test "an owner's crash loses unfinished marking, and keeps a finished answer" {
  var host = OwnerHost.new(gas)
  expect host.receive(notice_of(1, street), 0s) == :start_marking(5s)
  host.crash()
  expect host.receive(notice_of(1, street), 1s) is none
  host.restart()
  expect host.finish_marking("T1", 5s) is none

  marked = answer_of("gas", 1, street, :marked)
  expect host.receive(notice_of(1, street), 7s) == :start_marking(12s)
  expect host.finish_marking("T1", 12s) == marked
  host.crash()
  host.restart()
  expect host.receive(notice_of(1, street), 15s) == :answer_again(marked)
}
