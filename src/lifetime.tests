// Plays stormy runs in which tickets expire and are renewed, redrawn, cancelled and phoned about. A
// plain model remembers every request and answer, and says from those what the excavator has to
// see.
import random { Rng }
import ./collector { Filing }
import ./events { Event, Node }
import ./messages { Answer, Notice, TicketId, Time }
import ./report { clock }
import ./samples { time_to_clear }
import ./scenario { Step }
import ./simulation
import ./ticket { Refusal }
import ./warning

data Round {
  notice: Notice,
  filing: Filing,
  is_renewal: Bool,
  expires_at: Time,
  ended: Notice?,  // The clearance that this request ended.
  counted: List<Answer> = [],
}

fn Round.missing(self) -> List<Text> {
  @filing.owners.filter(name => not @counted.any(answer => answer.owner == name))
}

data History {
  rounds: List<Round> = [],
  rounds_filed: Int = 0,
  is_cancelled: Bool = false,
  is_cancellation_filed: Bool = false,
  ended_by_cancelling: Notice? = none,
}

fn History.latest(self) -> Round { @rounds[@rounds.size - 1] }

fn History.standing(self, now: Time) -> Round? {
  if @is_cancelled { return none }
  round = try @rounds.last_where(round => round.missing().is_empty() or not round.is_renewal)
  if round.missing().is_empty() and now < round.expires_at { round } else { none }
}

fn History.refusal(self, notice: Notice, owner: Str, now: Time) -> Refusal? {
  round = @rounds[notice.revision - 1]
  if notice.revision != @rounds_filed { return :not_current }
  if @is_cancellation_filed { return :cancelled }
  if now >= round.expires_at { return :expired }
  if round.missing().has(owner) { none } else { :repeated }
}

fn History.withdrawal(self, ended: Notice?, now: Time) -> Event? {
  notice = try ended
  if now < @rounds[notice.revision - 1].expires_at { :withdrawn(notice) } else { none }
}

data Model {
  validity: Duration,
  histories: Map<TicketId, History> = Map(),
  unexpired: List<Round> = [],
  found_at: Map<Answer, Time> = Map(),
  down: Set<Node> = Set(),
  calls: List<Step> = [],
  log: List<(Time, Event)> = [],
}

fn Model.request(edit self, filing: Filing, now: Time, is_renewal: Bool) {
  edit history = @histories.get_or_insert(filing.ticket, History {})
  round = Round {
    notice: Notice {
      ticket: filing.ticket,
      revision: history.rounds.size + 1,
      boundary: filing.boundary,
    },
    filing,
    is_renewal,
    expires_at: now + @validity,
    ended: if is_renewal { none } else { history.standing(now)?.notice },
  }

  history.rounds.push(round)
  @unexpired.push(round)
}

fn Model.expire_up_to(edit self, now: Time) {
  while @unexpired.first() is some(next) and next.expires_at <= now {
    Round { notice, expires_at, .. } = @unexpired.remove(0)
    history = @histories[notice.ticket]
    if history.standing(expires_at - 1ms)?.notice == notice
        or (history.latest().notice == notice and not history.is_cancelled) {
      @log.push((expires_at, :expired(notice)))
    }
  }
}

// Returns all that has to come of a call.
fn Model.call(self, id: TicketId, name: Text, now: Time) -> List<Event> {
  if @down.has(:collector) { return [:call_not_made(name, id)] }
  if @down.has(:owner(name)) { return [:call_missed(name, id)] }

  phoned = Event.phoned(name, id)
  found = @found_at.keys().filter(answer => answer.owner == name and answer.notice.ticket == id)
  answer = found.last() else return [phoned, :nothing_saved(name, id)]
  if @histories[id].refusal(answer.notice, name, now) is some(reason) {
    [phoned, :refused(answer, reason)]
  } else if @histories[id].latest().missing() == [name] {
    [phoned, :counted(answer), :cleared(answer.notice)]
  } else {
    [phoned, :counted(answer)]
  }
}

// If these events start with a call, checks what came of it.
fn Model.check_call(edit self, events: [(Time, Event)]) {
  (now, first) = events[0]
  if first is :phoned(name, id) | :call_missed(name, id) | :call_not_made(name, id) {
    expected = @call(id, name, now).map(event => (now, event))
    expect events.first_items(expected.size) == expected
    @calls.push(Step { at: now, action: :phone(id, name) })
  }
}

// If these events start with the collector's restart, checks that it takes the tickets in the order
// opened. For each, it files what was waiting, and asks the owners that a live one still needs.
fn Model.check_restart(self, events: [(Time, Event)]) {
  (now, :restarted(:collector)) = events[0] else return
  var expected = List<Text>()
  for id, history in @histories {
    for round in history.rounds[history.rounds_filed..] {
      expected.push("{id} r{round.notice.revision}")
    }

    if history.is_cancelled and not history.is_cancellation_filed {
      expected.push("{id} cancelled")
    }

    if history.is_cancelled or history.latest().expires_at <= now { continue }
    for name in history.latest().missing() { expected.push("{id} to {name}") }
  }

  seen = events.filter_map(((at, event)) => match event {
    _ if at != now => none
    :filed(notice, _) => "{notice.ticket} r{notice.revision}"
    :cancelled(id) => "{id} cancelled"
    :sent(_, :notice(name, notice)) => "{notice.ticket} to {name}"
    else => none
  })

  expect seen.first_items(expected.size) == expected
}

// Copies the event to the model's log, where the expiries and withdrawals are the model's own.
fn Model.follow(edit self, now: Time, event: Event) {
  @expire_up_to(now)
  var withdrawal: Event? = none
  match event {
    :expired(_) | :withdrawn(_) => return
    :draw_requested(filing) => @request(filing, now, is_renewal: false)
    :renewal_requested(id) => @request(@histories[id].latest().filing, now, is_renewal: true)
    :cancellation_requested(id) => {
      edit history = @histories[id]
      history.ended_by_cancelling = history.standing(now)?.notice
      history.is_cancelled = true
    }
    :filed(notice, owners) => {
      edit history = @histories[notice.ticket]
      round = history.rounds[history.rounds_filed]
      expect notice == round.notice and owners == round.filing.owners
      withdrawal = history.withdrawal(round.ended, now)
      history.rounds_filed += 1
    }
    :cancelled(id) => {
      edit history = @histories[id]
      expect history.rounds_filed == history.rounds.size and not history.is_cancellation_filed
      withdrawal = history.withdrawal(history.ended_by_cancelling, now)
      history.is_cancellation_filed = true
    }
    :sent(_, :notice(owner, notice)) =>
      expect @histories[notice.ticket].refusal(notice, owner, now) is none
    :answered(answer) => @found_at[answer] = now
    :counted(answer) => {
      edit history = @histories[answer.notice.ticket]
      expect history.refusal(answer.notice, answer.owner, now) is none
      history.rounds[answer.notice.revision - 1].counted.push(answer)
    }
    :refused(answer, reason) =>
      expect @histories[answer.notice.ticket].refusal(answer.notice, answer.owner, now) == reason
    :crashed(node) => @down.add(node)
    :restarted(node) => _ = @down.swap_remove(node)
    else => {}
  }

  if withdrawal is some(first) { @log.push((now, first)) }
  @log.push((now, event))
}

// Other tests cover the words after "waiting for" and "not filed".
fn Model.check_status(self, id: TicketId, line: Str, now: Time) {
  history = @histories[id]
  latest = history.latest()
  revision = (history.standing(now) else latest).notice.revision
  heading = "{id} r{revision} (0,0 to {latest.filing.boundary.east},10)"
  pending = if history.rounds_filed == history.rounds.size { "waiting for" } else { "not filed" }
  if history.is_cancelled {
    expect line == "{heading} CANCELLED"
  } else if history.standing(now) is some(round) {
    expect round.counted.all(answer => now - @found_at[answer] < @validity)
    findings = round.counted.map(answer => "{answer.owner} {answer.finding.name}").sorted()
    cleared = "{heading} CLEARED: {findings.join(", ")}; valid until {clock(round.expires_at)}"
    if round == latest {
      expect line == cleared
    } else {
      expect line.starts_with("{cleared}; renewal r{history.rounds.size}: {pending}")
    }
  } else if latest.expires_at <= now {
    var expired = "{heading} NOT CLEARED: expired at {clock(latest.expires_at)}"
    if not latest.missing().is_empty() {
      expired.add("; no answer from {latest.missing().join(", ")}")
    }

    expect line == expired
  } else {
    expect line.starts_with("{heading} NOT CLEARED: {pending}")
  }
}

const nodes: List<Text> = ["collector", "gas", "water"]

// Returns the steps, and the time of the last. All times are whole seconds, so that ties are
// common.
fn storm(edit rng: Rng) -> (Text, Time) {
  var text = "at 0s network drop {rng.below(30)}% repeat 30% delay {rng.below(3)}s\n"
  var now = 0s, open = List<Text>(), redrawn = Set<Text>()
  for step in 0..rng.between(1, 40) {
    now += rng.below(6) * 1s
    id = copy rng.choice(open)
    node = if rng.below(2) == 0 { "collector" } else { nodes[rng.below(nodes.size)] }
    corners = if rng.below(2) == 0 { "0,0 10,10" } else { "0,0 30,10" }
    action = match (rng.below(14), id) {
      (0..=3, some(ticket)) => "renew {ticket}"
      (4..=5, some(ticket)) => {
        redrawn.add(ticket)
        "redraw {ticket} {corners} water"
      }
      (6, some(ticket)) => {
        open.retain(other => other != ticket)
        "cancel {ticket}"
      }
      (7..=8, _) => "crash {node}"
      (9..=12, _) => "restart {node}"
      else => {
        open.push("T{step}")
        "open T{step} {corners} gas"
      }
    }

    text.add("at {now} {action}\n")
    for ticket in open {
      if rng.below(3) > 0 { continue }
      owner = if redrawn.has(ticket) and rng.below(2) == 0 { "water" } else { "gas" }
      text.add("at {now} phone {ticket} {owner}\n")
    }
  }

  (text, now)
}

// Plays the steps, checks the run against the model, and returns that.
fn play(steps: Str, validity: Duration, end: Time, seed: Int) -> Model {
  owners = "owner gas marking 2s\nline gas 20,-50 20,50\nowner water"
  played = scenario.parse("valid {validity}\n{owners}\n{steps}at {end} end")
  var model = Model { validity }, log = List<(Time, Event)>()
  outcome = simulation.run(played, seed, (at, event) => log.push((at, event)))
  for index, (at, event) in log {
    model.check_call(log[index..])
    model.check_restart(log[index..])
    model.follow(at, event)
  }

  model.expire_up_to(end)

  expect outcome.breaches.is_empty()
  expect log == model.log
  expect model.calls == played.steps.filter(step => step.action is :phone(_, _))
  warnings = warning.from_requests(played, outcome.cluster)
  for id, _ in model.histories {
    model.check_status(id, report.status(outcome, warnings, id), end)
  }

  wanted = model.histories.values().filter(history => not history.is_cancelled)
  expect outcome.is_all_cleared()
    == (not wanted.is_empty() and wanted.all(history => history.standing(end) is not none))
  model
}

test "in a storm, the trace and the statuses are the model's" (seed: u32) {
  var rng = random.new(seed)
  (steps, last_step) = storm(edit rng)
  _ = play(steps, rng.between(1, 40) * 1s, last_step + rng.below(15) * 1s, seed)
}

test "after a storm, a latest request clears in time, unless it expires or is cancelled" (
  seed: u32,
) {
  var rng = random.new(seed)
  var (steps, settled_at) = storm(edit rng)
  steps.add("at {settled_at} settle\n")
  for node in nodes { steps.add("at {settled_at} restart {node}\n") }

  end = settled_at + time_to_clear(marking_time: 2s)
  for _, history in play(steps, rng.between(30, 200) * 1s, end, seed).histories {
    expect history.is_cancellation_filed == history.is_cancelled
    expect history.is_cancelled
      or history.latest().expires_at <= end
      or history.latest().missing().is_empty()
  }
}
