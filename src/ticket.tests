import ./samples { answer_of, garden, street }

test "a ticket clears with its last owner's answer" {
  var ticket = Ticket.open("T1", garden, ["gas", "water"], none)
  expect ticket.record(answer_of("water", 1, garden, :marked), 0s) is none
  expect not ticket.is_fully_answered() and ticket.awaited() == ["gas"]
  expect ticket.record(answer_of("gas", 1, garden, :free), 0s) is none
  expect ticket.is_fully_answered()
}

test "nobody can answer in another owner's place" {
  var ticket = Ticket.open("T1", garden, ["gas", "water"], none)
  expect ticket.record(answer_of("water", 1, garden, :free), 0s) is none
  expect ticket.record(answer_of("water", 1, garden, :free), 0s) == :repeated
  expect ticket.record(answer_of("power", 1, garden, :free), 0s) == :not_listed
  expect ticket.awaited() == ["gas"]
}

test "a redraw withdraws the clearance, even if the boundary is the same" {
  var ticket = Ticket.open("T1", garden, ["gas"], none)
  expect ticket.record(answer_of("gas", 1, garden, :free), 0s) is none
  ticket = ticket.redrawn(each(garden, street), ["gas"], none)
  expect not ticket.is_fully_answered()
  expect ticket.record(answer_of("gas", 1, garden, :free), 0s) == :not_current
}

test "a late answer doesn't replace a newer one" {
  var ticket = Ticket.open("T1", garden, ["gas"], none).redrawn(street, ["gas"], none)
  expect ticket.record(answer_of("gas", 2, street, :marked), 0s) is none
  expect ticket.record(answer_of("gas", 1, garden, :free), 0s) == :not_current
  expect ticket.answers == [answer_of("gas", 2, street, :marked)]
}

test "an answer about a future revision or another boundary doesn't count" {
  var ticket = Ticket.open("T1", garden, ["gas"], none)
  expect ticket.record(answer_of("gas", 2, garden, :free), 0s) == :not_current
  expect ticket.record(answer_of("gas", 1, street, :free), 0s) == :not_current
}

test "a cancelled ticket counts no answer, and says so unless the answer is late" {
  var ticket = Ticket.open("T1", garden, ["gas", "water"], 5s)
  expect ticket.record(answer_of("gas", 1, garden, :free), 0s) is none
  ticket.cancel()
  expect ticket.record(answer_of(each("gas", "water"), 1, garden, :free), each(1s, 5s))
    == :cancelled
  expect ticket.record(answer_of("water", 2, garden, :free), 1s) == :not_current
}

test "no answer counts from the instant that its revision expires" {
  var ticket = Ticket.open("T1", garden, ["gas", "water"], 5s)
  expect ticket.record(answer_of("gas", 1, garden, :free), 4999ms) is none
  expect ticket.record(answer_of(each("gas", "water"), 1, garden, :free), 5s) == :expired
  expect ticket.record(answer_of("water", 2, garden, :free), 5s) == :not_current
  expect ticket.awaited() == ["water"]
}
