import ./network { Percent }
import ./report
import ./samples { answer_of, garden, notice_of, street, time_to_clear }
import ./scenario { Step }
import ./warning

// Plays these steps with two owners, of which gas has a main in the street but not in the garden.
fn play(steps: Str, seed: Int = 1) -> List<(Time, Event)> {
  text = "owner gas\nline gas 20,-50 20,50\nowner water\n{steps}"
  var log = List<(Time, Event)>()
  outcome = run(scenario.parse(text), seed, (at, event) => log.push((at, event)))
  expect outcome.breaches.is_empty()
  log
}

fn clearances(log: [(Time, Event)]) -> List<(Time, Event)> {
  log.filter(((_, event)) => event is :cleared(_))
}

test "on a calm network, a ticket clears after one round trip and the marking" {
  log = play("at 0s open T1 0,0 30,10 gas water")
  expect clearances(log) == [(5020ms, :cleared(notice_of(1, street)))]
}

test "an owner marks whichever of its lines runs through the dig" {
  across = each(0..3)
  lines = List.filled_by(3, n => if n == across {
    "line water 5,-9 5,99"
  } else {
    "line water 50,0 50,{n}"
  })

  log = play("{lines.join("\n")}\nat 0s open T1 0,0 10,10 water")
  expect log.has((5020ms, :counted(answer_of("water", 1, garden, :marked))))
}

test "a slow answer to the old boundary arrives after the new one's, and changes nothing" {
  log = play("""
    at 0s open T1 0,0 10,10 gas
    at 5ms link gas delay 20s
    at 500ms settle
    at 500ms redraw T1 0,0 30,10
    """)

  expect clearances(log) == [(5520ms, :cleared(notice_of(2, street)))]
  expect log.last() == (20010ms, :refused(answer_of("gas", 1, garden, :free), :not_current))
}

test "a ticket clears after the collector crashes and misses the answer" {
  log = play("at 0s open T1 0,0 30,10 gas\nat 2s crash collector\nat 1m restart collector")
  expect log.has((5020ms, :missed(:answer(answer_of("gas", 1, street, :marked)))))
  expect clearances(log) == [(60020ms, :cleared(notice_of(1, street)))]
}

test "a ticket clears at the first retry after a day-long outage" {
  log = play("at 0s network drop 100%\nat 0s open T1 0,0 10,10 gas water\nat 24h settle")
  expect clearances(log) == [(24h + 1020ms, :cleared(notice_of(1, garden)))]
}

test "the run waits for a very slow link and a very slow crew" {
  log = play("""
    owner power marking 3h
    line power 5,5 6,6
    at 0s network delay 2h
    at 0s open T1 0,0 10,10 power
    """)

  expect clearances(log) == [(7h, :cleared(notice_of(1, garden)))]
}

test "the run ends with no clearance if an owner never comes back" {
  expect clearances(play("at 0s crash water\nat 0s open T1 0,0 10,10 gas water")).is_empty()
}

test "expiries come before the steps at their instant, in the order requested" {
  log = play("""
    valid 5s
    at 0s open T1 0,0 10,10 gas
    at 1s open T2 0,0 10,10 gas
    at 1s redraw T1 0,0 10,10
    at 6s redraw T1 0,0 10,10
    """)

  expect log.filter_map(((at, event)) => if at == 6s { report.trace_line(at, event) } else { none })
    == [
      "   6.000s  excavator  sees T2 r1 EXPIRE",
      "   6.000s  excavator  sees T1 r2 EXPIRE",
      "   6.000s  collector  files T1 r3 (0,0 to 10,10) for gas",
      "   6.000s  collector  asks gas about T1 r3",
    ]
}

test "a waiting redraw withdraws the clearance that a renewal kept, unless that has expired" {
  validity = each(5s, 5001ms)
  log = play("""
    valid {validity}
    at 0s open T1 0,0 10,10 gas
    at 1s crash collector
    at 2s renew T1
    at 3s redraw T1 0,0 30,10
    at 5s restart collector
    """)

  var expected: List<Event> = [
    :filed(notice_of(1, garden), ["gas"]),
    :filed(notice_of(2, garden), ["gas"]),
  ]
  if validity > 5s { expected.push(:withdrawn(notice_of(1, garden))) }
  expected.push(:filed(notice_of(3, street), ["gas"]))
  expected.push(:expired(notice_of(3, street)))
  expect log
      .map(entry => entry.1)
      .filter(event => event is :filed(_, _) | :withdrawn(_) | :expired(_))
    == expected
}

test "calls that get no answer leave the retries, the marking and the dice as they were" (
  seed: u32,
) {
  steps = "at 0s network drop 40% repeat 40% delay 1ms..3s\nat 0s open T1 0,0 30,10 gas water"
  log = play("{steps}\nat 0s phone T1 gas\nat 1s phone T1 gas\nat 4500ms phone T1 gas", seed)
  expect log.filter(((_, event)) => event is not :phoned(_, _) | :nothing_saved(_, _))
    == play(steps, seed)
}

test "a seed decides the whole run" {
  steps = "at 0s network drop 40% repeat 40% delay 1ms..3s\nat 0s open T1 0,0 30,10 gas water"
  expect play(steps, 7) == play(steps, 7) and play(steps, 7) != play(steps, 8)
}

test "random crashes reach every node, and stop when the network settles" {
  log = play("at 0s crashes every 1s for 500ms\nat 1m settle")
  crashes = log.filter(((_, event)) => event is :crashed(_))
  expect crashes.size == 59 and log.count(((_, event)) => event is :restarted(_)) == 59
  node = each(Node.collector, Node.owner("gas"), Node.owner("water"))
  expect crashes.any(((_, event)) => event == :crashed(node))
}

test "a node that the scenario crashes stays down, even if it was down by chance already" {
  log = play("at 0s crashes every 1ms for 5s\nat 1s crash gas\nat 1s settle")
  expect log.any(((at, event)) => at < 1s and event == :crashed(:owner("gas")))
  expect not log.any(((_, event)) => event == :restarted(:owner("gas")))
}

test "a node that was restarted early stays down for the whole of its next crash" {
  text = "at 0s crashes every 10s for 1m\nat 15s restart collector\nat 25s settle"
  var restarts = List<Time>()
  _ = run(scenario.parse(text), 1, (at, event) => if event is :restarted(_) { restarts.push(at) })
  expect restarts == [15s, 80s]
}

// The generated scenarios use few tickets, owners and boundaries, so that their steps collide.
type OneOfTwoTickets = first | second
type Target = collector | gas | water
type Pause = Int where 0 <= it <= 40_000

table Area | corners: Str {
  garden   | "0,0 10,10"
  street   | "0,0 30,10"
}

table Listed | names: Str {
  gas        | "gas"
  water      | "water"
  both       | "gas water"
}

type Move =
  | draw(OneOfTwoTickets, Area, Listed)
  | crash(Target)
  | restart(Target)
  | network(drop: Percent, repeat: Percent, delay: Pause)
  | gas_link(drop: Percent, delay: Pause)
  | crashes(downtime: Pause)
  | wait(Pause)

// Returns the moves as a scenario's steps, and the time at which they end.
fn script(moves: [Move]) -> (Text, Time) {
  var text = "", now = 0s, opened = Set<OneOfTwoTickets>()
  for move in moves {
    action = match move {
      :draw(ticket, area, listed) => {
        verb = if opened.add(ticket) { "open" } else { "redraw" }
        "{verb} {ticket.name} {area.corners} {listed.names}"
      }
      :crash(target) => "crash {target.name}"
      :restart(target) => "restart {target.name}"
      :network(drop, repeat, delay) => "network drop {drop}% repeat {repeat}% delay 0s..{delay}ms"
      :gas_link(drop, delay) => "link gas drop {drop}% delay 0s..{delay}ms"
      :crashes(downtime) => "crashes every 100ms..5s for 0s..{downtime}ms"
      :wait(pause) => {
        now += Duration.from_ms(pause)
        continue
      }
    }

    text.add("at {now} {action}\n")
  }

  (text, now)
}

test "no scenario breaks a rule, even if its faults never end" (moves: List<Move>, seed: u32) {
  (steps, _) = script(moves)
  _ = play(steps, seed)  // This checks the audit.
}

test "after any faults, every ticket clears within one wait, one marking and one round trip" (
  moves: List<Move>,
  seed: u32,
) {
  var (steps, settled_at) = script(moves)
  steps.add("at {settled_at} settle\n")
  for target in Target.all { steps.add("at {settled_at} restart {target.name}\n") }

  var waiting = Set<Text>()
  for (at, event) in play(steps, seed) {
    if event is :draw_requested(filing) { waiting.add(filing.ticket) }
    if event is :cleared(notice) {
      expect waiting.swap_remove(notice.ticket)
      expect at <= settled_at + time_to_clear(marking_time: 5s)
    }
  }

  expect waiting.is_empty()
}

test "a waiting ticket was cut off, unless the steps leave down a node that it needs" (
  moves: List<Move>,
  drop: Percent,
  downtime: Pause,
  seed: u32,
) {
  // The faults never end, so that tickets are left waiting and nodes are left down by chance.
  all_moves = [Move.network(drop, 0, 0), Move.crashes(downtime)] + moves
  (steps, _) = script(all_moves)
  played = scenario.parse("owner gas\nowner water\n{steps}")

  var crashed = Set<Text>(), longest = 0
  for move in all_moves {
    match move {
      :crash(target) => crashed.add(target.name)
      :restart(target) => _ = crashed.swap_remove(target.name)
      :network(_, _, pause) | :gas_link(_, pause) | :crashes(pause) => longest = max(longest, pause)
      :draw(_, _, _) | :wait(_) => {}
    }
  }

  limit = played.steps[played.steps.size - 1].at + 5m + 5s + Duration.from_ms(longest * 3)
  outcome = run(played, seed, (_, _) => {})
  warnings = warning.from_requests(played, outcome.cluster)
  for id, _ in outcome.cluster.requests {
    line = report.status(outcome, warnings, id)
    is_stuck = crashed.has("collector") or crashed.any(name => line.contains("{name} (down)"))
    is_cut_off = line.contains("NOT CLEARED") and not is_stuck
    expect line.cut_text("; the run was cut off at ").1
      == if is_cut_off { report.clock(limit) } else { none }
  }
}

test "a node is down for as long as the scenario says, whatever happened to it before" (
  moves: List<Move>,
  shortest: Pause,
  spread: Pause,
  seed: u32,
) {
  longest = shortest + spread
  (steps, end) = script(moves.filter(move => move is not :crashes(_)))
  text = "at 0s crashes every 100ms..5s for {shortest}ms..{longest}ms\n{steps}at {end + 1m} settle"
  written = scenario.parse("owner gas\nowner water\n{text}").steps
  log = play(text, seed)
  for index, (crashed_at, event) in log {
    :crashed(node) = event else continue
    back_at = log[index..].first_where(((_, later)) => later == :restarted(node))?.0
    if back_at is some(at) and written.has(Step { at, action: :restart(node) }) { continue }

    last_order = written
      .filter(step => step.action == :crash(node) or step.action == :restart(node))
      .last_where(step => step.at <= (back_at else step.at))
    if last_order?.action == :crash(node) {
      expect back_at is none
    } else {
      expect back_at is some(at) and shortest <= (at - crashed_at).ms() <= longest
    }
  }
}
