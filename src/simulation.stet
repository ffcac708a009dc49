// Plays a scenario. This keeps the clock and rolls the dice, and leaves the rules to the cluster.
import random { Rng }
import ./audit { Audit, Breach }
import ./cluster { Cluster }
import ./events { Event, Message, Node, PacketId }
import ./messages { Notice, OwnerName, TicketId, Time }
import ./network { Conditions, Network }
import ./scenario { Action, Crashes, Scenario }

// How long a run goes on for tickets that don't clear, beyond the time that one exchange can take.
const patience = 5m

type Task =
  | step(Action)
  | expire(Notice)
  | deliver(PacketId)
  | remind(TicketId)
  | finish_marking(OwnerName, TicketId)
  | crash_any(Crashes, spell: Int)
  | recover(Node)

// Of tasks that are due at the same time, expiries run first. Otherwise they run in the order that
// they were planned.
data Planned { at: Time, order: Int, task: Task }

fn comes_first(a: Planned, b: Planned) -> Bool {
  (a.at, a.task is not :expire(_), a.order) < (b.at, b.task is not :expire(_), b.order)
}

type Simulation {
  cluster: Cluster,
  nodes: List<Node>,
  rng: Rng,
  network: Network = Network {},
  spell: Int = 0,  // Random crashes that were planned in an earlier spell are called off.
  // When each node that's down by chance restarts. The scenario's own crash or restart cancels it.
  recoveries: Map<Node, Time> = Map(),
  now: Time = 0s,
  agenda: Heap<Planned> = Heap(),
  tasks_planned: Int = 0,
}
  claim @cluster.is_caught_up()

// The cluster as it is at the end of a run, and any rules that were broken on the way.
pub data Outcome {
  cluster: Cluster,
  breaches: List<Breach>,
  time_limit: Time,
  left_down: Set<Node>,  // The nodes that are down by a `crash` step, and not just by chance.
}

// This leaves out cancelled tickets, and is false if there are no others.
pub fn Outcome.is_all_cleared(self) -> Bool {
  claim result
    == ((any id, _ in @cluster.requests { not @cluster.cancelled.has(id) })
      and every id, _ in @cluster.requests {
        @cluster.cancelled.has(id) or @cluster.is_cleared(id, @time_limit)
      })

  @cluster.requests.any((id, _) => not @cluster.cancelled.has(id))
    and @cluster.requests.all(
      (id, _) => @cluster.cancelled.has(id) or @cluster.is_cleared(id, @time_limit)
    )
}

// Shows each event to `observe` as it happens. The same scenario and seed always give the same run.
pub fn run<E>(scenario: Scenario, seed: Int, observe: fn(Time, Event) fails E) -> Outcome {
  // The owners answer by the scenario's lines.
  claim if succeeds {
    every utility in scenario.utilities {
      result.cluster.owners.get(utility.name)?.utility == utility
    }
  }

  claim if succeeds { result.cluster.validity == scenario.validity }

  // The audit's verdict is the run's.
  claim if succeeds {
    last Audit.finish returned breaches and result.breaches == breaches
  }

  var simulation = Simulation {
    cluster: Cluster.new(scenario.utilities, scenario.validity),
    nodes: [Node.collector] + scenario.utilities.map(utility => Node.owner(utility.name)),
    rng: random.new(seed),
  }

  for step in scenario.steps { simulation.plan(step.at, :step(step.action)) }

  var audit = Audit.new(scenario)
  enough = time_enough(scenario)
  end = scenario.steps.last_where(step => step.action is :end)?.at else enough
  while simulation.agenda.pop(comes_first) is some(next) and next.at <= end {
    simulation.now = next.at
    for event in simulation.perform(next.task, edit audit) { observe(next.at, event) }
  }

  breaches = audit.finish(end, enough, id => simulation.cluster.clearance(id, end)?.notice.revision)
  left_down = Set.of(simulation.nodes.filter(node => simulation.is_left_down(node)))
  Outcome { cluster: take simulation.cluster, breaches, time_limit: end, left_down }
}

// The collector never gives up, so a run with an owner who never answers has to be cut off. This
// returns a time by which any ticket that can clear on a settled network has done so.
fn time_enough(scenario: Scenario) -> Time {
  last_step = scenario.steps.last_where(step => step.action is not :end)?.at else 0s
  marking = scenario.utilities.map(utility => utility.marking_time).max() else 0s
  delay = scenario.steps.map(step => longest_delay_or_downtime(step.action)).max() else 0s

  // A node's downtime, the notice's journey and the answer's may come one after another.
  last_step + delay * 3 + marking + patience
}

fn longest_delay_or_downtime(action: Action) -> Duration {
  match action {
    :set_network(conditions) | :set_link(_, conditions) => conditions.delay.longest
    :set_crashes(crashes) => crashes.downtime.longest
    :draw(_) | :renew(_) | :cancel(_) | :phone(_, _) => 0s
    :crash(_) | :restart(_) | :settle | :end => 0s
  }
}

fn Simulation.is_left_down(self, node: Node) -> Bool {
  not @cluster.is_up(node) and not @recoveries.has(node)
}

fn Simulation.plan(edit self, at: Time, take task: Task) {
  @agenda.push(Planned { at, order: @tasks_planned, task }, comes_first)
  @tasks_planned += 1
}

fn Simulation.perform(edit self, task: Task, edit audit: Audit) -> List<Event> {
  // The audit sees every event.
  claim every event in result { Audit.observe(_, _, event) called }

  var events = List<Event>()
  match task {
    :step(action) => @take_step(action, edit events)
    :expire(notice) => @cluster.report_expiry(notice, edit events)
    :deliver(packet) => @cluster.deliver(packet, @now, edit events)
    :remind(id) => @cluster.remind(id, @now, edit events)
    :finish_marking(name, id) => @cluster.finish_marking(name, id, @now, edit events)
    :crash_any(crashes, spell) => if spell == @spell { @crash_any(crashes, edit events) }
    :recover(node) => if @recoveries.get(node) == @now { @restart(node, edit events) }
  }

  // Following up on one event can add another, such as a repeat, which needs following up too.
  var done = 0
  while done < events.size {
    @follow_up(copy events[done], edit events)
    done += 1
  }

  for event in events { audit.observe(@now, event) }
  events
}

fn Simulation.take_step(edit self, action: Action, edit events: List<Event>) {
  match action {
    :draw(filing) => @cluster.draw(filing, @now, edit events)
    :renew(id) => @cluster.renew(id, @now, edit events)
    :cancel(id) => @cluster.cancel(id, @now, edit events)
    :phone(id, name) => @cluster.phone(id, name, @now, edit events)
    :crash(node) => {
      _ = @recoveries.swap_remove(node)
      @cluster.crash(node, edit events)
    }
    :restart(node) => @restart(node, edit events)
    :set_network(conditions) => @network.usual = conditions
    :set_link(name, conditions) => @network.links[name] = conditions
    :set_crashes(crashes) => {
      @spell += 1
      @plan_crash(crashes)
    }
    :settle => {
      @spell += 1
      @network = Network {}
      events.push(:settled)
    }
    :end => {}  // Whatever else is due at this instant still happens.
  }
}

fn Simulation.restart(edit self, node: Node, edit events: List<Event>) {
  _ = @recoveries.swap_remove(node)
  @cluster.restart(node, @now, edit events)
}

fn Simulation.plan_crash(edit self, crashes: Crashes) {
  @plan(@now + crashes.gap.pick(edit @rng), :crash_any(crashes, @spell))
}

fn Simulation.crash_any(edit self, crashes: Crashes, edit events: List<Event>) {
  index = @rng.below(@nodes.size)
  node = copy @nodes[index]
  if @cluster.is_up(node) {
    @cluster.crash(node, edit events)
    back_at = @now + crashes.downtime.pick(edit @rng)
    @recoveries[node] = back_at
    @plan(back_at, :recover(node))
  }

  @plan_crash(crashes)
}

// Sets the timers that the nodes ask for, and decides the fate of what they send.
fn Simulation.follow_up(edit self, event: Event, edit events: List<Event>) {
  match event {
    :expiry_set(notice, due) => @plan(due, :expire(notice))
    :retry_set(id, due) => @plan(due, :remind(id))
    :marking(name, notice, done_at) => @plan(done_at, :finish_marking(name, notice.ticket))
    :sent(packet, message) => {
      if @link_for(message).repeats(edit @rng) { @cluster.repeat(packet, edit events) }
      @carry(packet, message, edit events)
    }
    :repeated(packet, message) => @carry(packet, message, edit events)
    else => {}
  }
}

fn Simulation.carry(edit self, packet: PacketId, message: Message, edit events: List<Event>) {
  match @link_for(message).travel_time(edit @rng) {
    some(delay) => @plan(@now + delay, :deliver(packet))
    none => @cluster.drop(packet, edit events)
  }
}

fn Simulation.link_for(self, message: Message) -> Conditions {
  match message {
    :notice(name, _) => @network.link(name)
    :answer(answer) => @network.link(answer.owner)
  }
}
