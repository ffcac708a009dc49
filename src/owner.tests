import ./hosts { OwnerHost }
import ./samples { answer_of, garden, gas, notice_of, street }

test "an owner with no line in the boundary answers at once, and again when asked" {
  var owner = OwnerHost.new(gas)
  free = answer_of("gas", 1, garden, :free)
  expect owner.receive(notice_of(1, garden), 0s) == :answer(free)
  expect owner.receive(notice_of(1, garden), 1s) == :answer_again(free)
}

test "an owner with a line in it answers only after marking, which a repeat doesn't put off" {
  var owner = OwnerHost.new(gas)
  expect owner.receive(notice_of(1, street), 0s) == :start_marking(5s)
  expect owner.receive(notice_of(1, street), 3s) == :still_marking
  expect owner.finish_marking("T1", 4s) is none
  expect owner.finish_marking("T1", 5s) == answer_of("gas", 1, street, :marked)
  expect owner.finish_marking("T1", 5s) is none
}

test "a newer notice starts the marking again, and an older one is ignored" {
  var owner = OwnerHost.new(gas)
  expect owner.receive(notice_of(1, street), 0s) == :start_marking(5s)
  expect owner.receive(notice_of(3, street), 2s) == :start_marking(7s)
  expect owner.receive(notice_of(2, garden), 3s) == :outdated
  expect owner.finish_marking("T1", 5s) is none
  expect owner.finish_marking("T1", 7s) == answer_of("gas", 3, street, :marked)
}

test "after a restart, the newest saved answer is repeated without marking again" {
  marked = answer_of("gas", 2, street, :marked)
  var owner = OwnerHost.new(gas)
  _ = owner.receive(notice_of(1, garden), 0s)
  _ = owner.receive(notice_of(2, street), 0s)
  _ = owner.finish_marking("T1", 5s)
  owner.crash()
  owner.restart()
  expect owner.receive(notice_of(2, street), 6s) == :answer_again(marked)
  expect owner.receive(notice_of(1, garden), 6s) == :outdated
}

test "a newer notice that needs no marking calls the crew off" {
  var owner = OwnerHost.new(gas)
  expect owner.receive(notice_of(1, street), 0s) == :start_marking(5s)
  expect owner.receive(notice_of(2, garden), 1s) == :answer(answer_of("gas", 2, garden, :free))
  expect owner.receive(notice_of(1, street), 2s) == :outdated
  expect owner.finish_marking("T1", 5s) is none
}
