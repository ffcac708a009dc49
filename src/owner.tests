import ./samples { answer_of, garden, gas, notice_of, street }

test "an owner with no line in the boundary answers at once, and again when asked" {
  var owner = Owner.start(), disk = OwnerDisk.new()
  free = answer_of("gas", 1, garden, :free)
  expect owner.receive(gas, edit disk, notice_of(1, garden), 0s) == :answer(free)
  expect owner.receive(gas, edit disk, notice_of(1, garden), 1s) == :answer_again(free)
}

test "an owner with a line in it answers only after marking, which a repeat doesn't put off" {
  var owner = Owner.start(), disk = OwnerDisk.new()
  expect owner.receive(gas, edit disk, notice_of(1, street), 0s) == :start_marking(5s)
  expect owner.receive(gas, edit disk, notice_of(1, street), 3s) == :still_marking
  expect owner.finish_marking(gas, edit disk, "T1", 4s) is none
  expect owner.finish_marking(gas, edit disk, "T1", 5s) == answer_of("gas", 1, street, :marked)
  expect owner.finish_marking(gas, edit disk, "T1", 5s) is none
}

test "a newer notice starts the marking again, and an older one is ignored" {
  var owner = Owner.start(), disk = OwnerDisk.new()
  expect owner.receive(gas, edit disk, notice_of(1, street), 0s) == :start_marking(5s)
  expect owner.receive(gas, edit disk, notice_of(3, street), 2s) == :start_marking(7s)
  expect owner.receive(gas, edit disk, notice_of(2, garden), 3s) == :outdated
  expect owner.finish_marking(gas, edit disk, "T1", 5s) is none
  expect owner.finish_marking(gas, edit disk, "T1", 7s) == answer_of("gas", 3, street, :marked)
}

test "a newer notice that needs no marking calls the crew off" {
  var owner = Owner.start(), disk = OwnerDisk.new()
  expect owner.receive(gas, edit disk, notice_of(1, street), 0s) == :start_marking(5s)
  expect owner.receive(gas, edit disk, notice_of(2, garden), 1s)
    == :answer(answer_of("gas", 2, garden, :free))
  expect owner.receive(gas, edit disk, notice_of(1, street), 2s) == :outdated
  expect owner.finish_marking(gas, edit disk, "T1", 5s) is none
}
