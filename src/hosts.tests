// What each node's disk keeps through a crash. The nodes' own tests have their other rules.
import ./samples { answer_of, garden, gas, notice_of, request_of, street }

test "a collector's crash doesn't bring back a withdrawn clearance" {
  var host = CollectorHost.new()
  _ = host.file(request_of(garden), 0s)
  expect host.receive(answer_of("gas", 1, garden, :free), 0s) is some(:counted(_))
  expect host.disk["T1"].is_fully_answered()
  _ = host.file(request_of(street), 1s)

  host.crash()
  expect host.receive(answer_of("gas", 2, street, :marked), 2s) is none
  expect host.remind("T1", 2s) is none

  host.restart(3s)
  expect host.receive(answer_of("gas", 1, garden, :free), 3s) == :refused(:not_current)
  expect not host.disk["T1"].is_fully_answered()
  expect host.remind("T1", 3s)?.notice == notice_of(2, street)
}

test "an owner's crash loses unfinished marking" {
  var host = OwnerHost.new(gas)
  expect host.receive(notice_of(1, street), 0s) == :start_marking(5s)
  host.crash()
  expect host.receive(notice_of(1, street), 1s) is none
  host.restart()
  expect host.finish_marking("T1", 5s) is none

  expect host.receive(notice_of(1, street), 7s) == :start_marking(12s)
  expect host.finish_marking("T1", 12s) == answer_of("gas", 1, street, :marked)
}

test "after a restart, an owner repeats its newest saved answer without marking again" {
  marked = answer_of("gas", 2, street, :marked)
  var host = OwnerHost.new(gas)
  _ = host.receive(notice_of(1, garden), 0s)
  _ = host.receive(notice_of(2, street), 0s)
  _ = host.finish_marking("T1", 5s)
  host.crash()
  host.restart()
  expect host.receive(notice_of(2, street), 6s) == :answer_again(marked)
  expect host.receive(notice_of(1, garden), 6s) == :outdated
}

test "an owner's last saved answer is the ticket's own, and outlasts new marking and a crash" {
  var host = OwnerHost.new(gas)
  _ = host.receive(notice_of(1, street), 0s)
  expect host.disk.last_saved("T1") is none

  _ = host.receive(notice_of(2, garden), 1s)
  _ = host.receive(Notice { ticket: "T2", revision: 1, boundary: garden }, 1s)
  _ = host.receive(notice_of(3, street), 2s)
  expect host.disk.last_saved("T1") == answer_of("gas", 2, garden, :free)

  _ = host.finish_marking("T1", 7s)
  host.crash()
  host.restart()
  expect host.disk.last_saved("T1") == answer_of("gas", 3, street, :marked)
  expect host.disk.last_saved("T3") is none
}
