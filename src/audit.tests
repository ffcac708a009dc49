// The real nodes break no rule, so these tests make up runs that do.
import ./collector { Filing }
import ./events { PacketId }
import ./ground { Point }
import ./samples { answer_of, filing_of, garden, notice_of, street }

const deadline = 10m

fn drawn(boundary: Boundary) -> Event { :draw_requested(filing_of(boundary)) }

// The scenario has these steps, and then the same requests as the events.
fn broken_rules(events: [Event], ends_cleared: Bool, steps: Str = "") -> List<Rule> {
  var text = "{steps}", verb = "open"
  for event in events {
    :draw_requested(Filing { boundary, .. }) = event else continue
    text.add("\nat 1m {verb} T1 0,0 {boundary.east},{boundary.north} gas")
    verb = "redraw"
  }

  audit_against(text, events, ends_cleared)
}

// The events are a second apart. If the ticket ends cleared, that's in its first revision.
fn audit_against(
  steps: Str,
  events: [Event],
  ends_cleared: Bool,
  end: Time = deadline,
) -> List<Rule> {
  owners = "owner gas\nline gas 20,-50 20,50\nline gas 90,0 90,1"
  var audit = Audit.new(scenario.parse("{owners}\n{steps}"))
  for index, event in events { audit.observe(index * 1s, event) }
  audit.finish(end, deadline, _ => if ends_cleared { 1 } else { none }).map(breach => breach.rule)
}

const free = answer_of("gas", 1, garden, :free)

const good_run: List<Event> = [
  drawn(garden),
  :answered(free),
  :counted(free),
  :cleared(notice_of(1, garden)),
]

const unsettled = "at 0s network drop 100%"

expect broken_rules(good_run, true).is_empty()

test "a request that's lost, changed or made up is caught" {
  opened = "at 0s open T1 0,0 10,10 gas"
  expect audit_against(opened, [], false) == [:wrong_requests]
  expect audit_against("{opened}\nat 1s redraw T1 0,0 30,10", good_run, true) == [:wrong_requests]
  expect audit_against("at 0s open T1 0,0 30,10 gas", good_run, true) == [:wrong_requests]
  expect audit_against("", good_run, true) == [:wrong_requests]
}

test "counting a late or made-up answer is caught" {
  late: List<Event> = [drawn(garden), :answered(free), drawn(street), :counted(free)]
  expect broken_rules(late, false, unsettled) == [:counted_wrong_answer]
  expect broken_rules([drawn(garden), :counted(free)], false, unsettled) == [:counted_wrong_answer]
}

test "counting an answer twice is caught" {
  expect broken_rules(good_run + [Event.counted(free)], true) == [:counted_twice]
}

test "a finding that isn't true of the owner's lines is caught, even about an old revision" {
  answer = each(
    answer_of("gas", 1, street, :free),
    answer_of("gas", 1, garden, :marked),
    answer_of("nobody", 1, garden, :free),
  )
  expect broken_rules([drawn(street), :answered(answer)], false, unsettled) == [:untrue_finding]
}

test "the audit and the owners agree on every line of a small grid, at any scale" {
  scale = each(1, 500_000_000)
  points = List.filled_by(25, n => Point { x: (n % 5 - 2) * scale, y: (n / 5 - 2) * scale })
  for from in points {
    for to in points {
      for corner in points {
        line = Line { from, to }
        boundary = Boundary.between(Point { x: -scale, y: 0 }, corner)
        expect enters(line, boundary) == line.touches(boundary)
      }
    }
  }
}

test "the audit and the owners agree anywhere on the map" (line: Line, a: Point, b: Point) {
  boundary = Boundary.between(a, b)
  expect enters(line, boundary) == line.touches(boundary)
}

test "clearing with an answer missing is caught" {
  expect broken_rules([drawn(garden), :cleared(notice_of(1, garden))], false, unsettled)
    == [:cleared_too_soon]
}

test "clearing without an owner that only an earlier request listed is caught" {
  steps = "owner water\nat 0s open T1 0,0 10,10 water\nat 1s redraw T1 0,0 10,10 gas water"
  answer = answer_of("gas", 2, garden, :free)
  events: List<Event> = [
    :draw_requested(filing_of(garden, ["water"])),
    drawn(garden),
    :answered(answer),
    :counted(answer),
    :cleared(answer.notice),
  ]

  expect audit_against("{unsettled}\n{steps}", events, false)
    == [:wrong_requests, :cleared_too_soon]
}

test "a clearance that's lost, or that outlives a redraw, is caught" {
  expect broken_rules(good_run, false) == [:wrong_status]
  expect broken_rules(good_run + [drawn(street)], true) == [:wrong_status]
}

test "a ticket that never clears is caught, unless a fault is still there" {
  expect broken_rules([drawn(garden)], false, "{unsettled}\nat 1s settle") == [:never_cleared]
  expect broken_rules([drawn(garden), :crashed(:owner("water"))], false) == [:never_cleared]
  expect broken_rules([drawn(garden)], false, unsettled).is_empty()

  node = each(Node.collector, Node.owner("gas"))
  expect broken_rules([drawn(garden), :crashed(node)], false).is_empty()
  expect broken_rules([drawn(garden), :crashed(node), :restarted(node)], false) == [:never_cleared]
}

test "a ticket needn't clear if the run ends before the deadline" {
  opened = "at 0s open T1 0,0 10,10 gas"
  expect audit_against(opened, [drawn(garden)], false, end: deadline - 1ms).is_empty()
  expect audit_against(opened, [drawn(garden)], false, end: each(deadline, 1h)) == [:never_cleared]
}

test "asking, counting or staying cleared after an expiry is caught" {
  asked = Event.sent(PacketId(0), :notice("gas", notice_of(1, garden)))
  expect broken_rules([drawn(garden), asked], false, "valid 1s") == [:acted_too_late]
  expect broken_rules(good_run, false, "valid 2s") == [:acted_too_late]
  expect broken_rules(good_run, false, "valid 2001ms").is_empty()
  expect broken_rules(good_run, true, "valid {deadline}") == [:wrong_status]
  expect broken_rules(good_run, true, "valid {deadline + 1ms}").is_empty()
}

test "a ticket needn't clear if it expires by the deadline" {
  expect broken_rules([drawn(garden)], false, "valid {deadline}").is_empty()
  expect broken_rules([drawn(garden)], false, "valid {deadline + 1ms}") == [:never_cleared]
}

test "a renewal keeps the clearance for just its own time, and has to clear afresh" {
  steps = "at 0s open T1 0,0 10,10 gas\nat 4s renew T1"
  renewed = good_run + [Event.renewal_requested("T1")]
  expect audit_against("{unsettled}\n{steps}", renewed, true).is_empty()
  expect audit_against("{unsettled}\n{steps}", renewed, false) == [:wrong_status]
  expect audit_against("valid {deadline}\n{steps}", renewed, true) == [:wrong_status]
  expect audit_against(steps, good_run, true) == [:wrong_requests]
  expect audit_against(steps, renewed + [Event.counted(free)], true)
    == [:counted_wrong_answer, :never_cleared]
}

test "a cancelled ticket needn't clear, and mustn't count an answer or stay cleared" {
  steps = "at 0s open T1 0,0 10,10 gas\nat 1s cancel T1"
  cancel = Event.cancellation_requested("T1")
  expect audit_against(steps, [drawn(garden), cancel], false).is_empty()
  expect audit_against(steps, [drawn(garden), cancel] + good_run[1..], false) == [:acted_too_late]
  expect audit_against(steps, good_run + [cancel], true) == [:wrong_status]
  expect audit_against(steps, good_run, true) == [:wrong_requests]
}
