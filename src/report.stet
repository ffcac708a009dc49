// Puts a run into words.
import ./audit { Breach }
import ./events { Event, Message, Node }
import ./ground { Boundary }
import ./messages { Answer, Notice, OwnerName, TicketId, Time }
import ./simulation { Outcome }
import ./sweep { Totals }
import ./ticket { Clearance, Refusal }
import ./warning { Warnings }

pub fn clock(at: Time) -> Text { "{at.ms() / 1000}.{(at.ms() % 1000).zero_pad(3)}s" }

// Returns the event's line of the trace, or none if it isn't shown.
pub fn trace_line(at: Time, event: Event) -> Text? {
  (who, what) = try describe(event)
  "{clock(at).pad_start(9)}  {who.pad_end(9)}  {what}"
}

fn describe(event: Event) -> (Text, Text)? {
  match event {
    :draw_requested(_) | :renewal_requested(_) | :cancellation_requested(_) => none
    :expiry_set(_, _) | :retry_set(_, _) => none
    :held(filing) =>
      ("excavator", "waits for the collector, to file {filing.ticket} {corners(filing.boundary)}")
    :cancellation_held(id) => ("excavator", "waits for the collector, to cancel {id}")
    :expired(notice) => ("excavator", "sees {label(notice)} EXPIRE")
    :call_not_made(name, id) =>
      ("excavator", "can't have {name} phoned about {id}: the collector is down")
    :filed(notice, owners) =>
      ("collector", "files {label(notice)} {corners(notice.boundary)} for {owners.join(", ")}")
    :withdrawn(notice) => ("collector", "WITHDRAWS the clearance of {label(notice)}")
    :cancelled(id) => ("collector", "CANCELS {id}")
    :phoned(name, id) => ("collector", "phones {name} about {id}")
    :call_missed(name, id) => ("collector", "phones {name} about {id}: no reply")
    :counted(answer) => ("collector", "counts {answer_text(answer)}")
    :refused(answer, refusal) => ("collector", "ignores {answer_text(answer)}: {reason(refusal)}")
    :cleared(notice) => ("collector", "CLEARS {label(notice)}")
    :marking(name, notice, _) => (name, "starts marking for {label(notice)}")
    :answered(answer) => (answer.owner, "finds {label(answer.notice)} {answer.finding.name}")
    :ignored(name, notice) => (name, "ignores {label(notice)}: it has seen a newer revision")
    :nothing_saved(name, id) => (name, "has no answer for {id}")
    :sent(_, :notice(name, notice)) => ("collector", "asks {name} about {label(notice)}")
    :sent(_, :answer(answer)) =>
      (answer.owner, "sends {label(answer.notice)} {answer.finding.name}")
    :dropped(message) => ("network", "drops {message_text(message)}")
    :repeated(_, message) => ("network", "repeats {message_text(message)}")
    :missed(message) => ("network", "loses {message_text(message)}: the receiver is down")
    :settled => ("network", "settles")
    :crashed(node) => (node_name(node), "crashes")
    :restarted(node) => (node_name(node), "restarts")
  }
}

table reason(refusal: Refusal) -> Str {
  :not_current => "that isn't the current revision"
  :cancelled   => "the ticket is cancelled"
  :expired     => "it has expired"
  :not_listed  => "that owner isn't listed"
  :repeated    => "it's counted already"
}

fn label(notice: Notice) -> Text { "{notice.ticket} r{notice.revision}" }

fn corners(boundary: Boundary) -> Text {
  "({boundary.west},{boundary.south} to {boundary.east},{boundary.north})"
}

fn answer_text(answer: Answer) -> Text {
  "{label(answer.notice)} {answer.finding.name} from {answer.owner}"
}

fn message_text(message: Message) -> Text {
  match message {
    :notice(name, notice) => "{label(notice)} to {name}"
    :answer(answer) => answer_text(answer)
  }
}

fn node_name(node: Node) -> Text {
  match node {
    :collector => "collector"
    :owner(name) => name
  }
}

// Says whether the excavator may dig, and if not, what the ticket is waiting for.
pub fn status(outcome: Outcome, warnings: Warnings, id: TicketId) -> Text {
  proved require not (warnings.has(id) and outcome.cluster.cancelled.has(id))

  // It says CLEARED just if a clearance stands, and names its revision, or else the latest.
  spec standing = outcome.cluster.clearance(id, outcome.time_limit)
  spec number = standing?.notice.revision else outcome.cluster.latest_revision(id)
  spec request = outcome.cluster.requests[id][outcome.cluster.latest_revision(id) - 1].filing
  spec area = request.boundary
  spec dig = "{id} r{number} ({area.west},{area.south} to {area.east},{area.north})"
  claim if standing is not none {
    result.starts_with("{dig} CLEARED: ")
  } else if outcome.cluster.cancelled.has(id) {
    result == "{dig} CANCELLED"
  } else {
    result.starts_with("{dig} NOT CLEARED: ")
  }

  claim if warnings.get(id) is some(words) { result.ends_with(words) }

  latest = outcome.cluster.latest_request(id).filing
  held = outcome.cluster.clearance(id, outcome.time_limit)
  revision = held?.notice.revision else outcome.cluster.latest_revision(id)
  line = "{id} r{revision} {corners(latest.boundary)} {verdict(outcome, id, held)}"
  if warnings.get(id) is some(words) { "{line}; {words}" } else { line }
}

fn verdict(outcome: Outcome, id: TicketId, held: read Clearance?) -> Text {
  cluster = outcome.cluster
  if cluster.cancelled.has(id) { return "CANCELLED" }
  clearance = held else return "NOT CLEARED: {why_not_cleared(outcome, id)}"

  findings = clearance.answers.map(answer => "{answer.owner} {answer.finding.name}")
  var details = findings.sorted().join(", ")
  if clearance.expiry is some(at) { details.add("; valid until {clock(at)}") }
  latest = cluster.latest_revision(id)
  if clearance.notice.revision < latest {
    details.add("; renewal r{latest}: {why_not_cleared(outcome, id)}")
  }

  "CLEARED: {details}"
}

// Says why the ticket's latest request isn't cleared.
fn why_not_cleared(outcome: Outcome, id: TicketId) -> Text {
  cluster = outcome.cluster
  awaited = cluster.awaited(id)
  if cluster.latest_request(id).expiry is some(at) and at <= outcome.time_limit {
    silent = if awaited.is_empty() { "" } else { "; no answer from {awaited.join(", ")}" }
    return "expired at {clock(at)}{silent}"
  }

  cut_off = cut_off_note(outcome, awaited)
  note = if cluster.is_up(:collector) { "" } else { "; the collector is down" }
  if not cluster.is_up(:collector) and not cluster.is_latest_revision_filed(id) {
    return "not filed{note}{cut_off}"
  }

  names = awaited.map(name => if cluster.is_up(:owner(name)) { name } else { "{name} (down)" })
  "waiting for {names.join(", ")}{note}{cut_off}"
}

// This is empty if more time wouldn't have helped.
fn cut_off_note(outcome: Outcome, awaited: [OwnerName]) -> Text {
  is_stuck =
    outcome.left_down.has(:collector) or awaited.any(name => outcome.left_down.has(:owner(name)))
  if is_stuck { "" } else { "; the run was cut off at {clock(outcome.time_limit)}" }
}

pub fn breach_line(breach: Breach) -> Text {
  "RULE BROKEN for {breach.ticket}: {breach.rule.message}"
}

pub fn sweep_summary(totals: Totals) -> Text {
  cleared = totals.runs - totals.uncleared_seeds.size
  var text = "runs that cleared every ticket: {cleared} of {totals.runs}\n"
  if totals.uncleared_seeds.first() is some(seed) { text.add("first that didn't: seed {seed}\n") }
  if totals.last_clearance is some((at, seed)) {
    text.add("latest clearance: {clock(at)}, with seed {seed}\n")
  }

  text.add("messages: {totals.sent} sent, {totals.repeated} repeated, {totals.dropped} dropped\n")
  text.add("crashes: {totals.crashes}\n")
  text.add("late answers ignored: {totals.late_answers}\n")
  text.add("rules broken: {totals.breaches.size}\n")
  for (seed, breach) in totals.breaches { text.add("seed {seed}: {breach_line(breach)}\n") }
  text
}

pub fn sweep_warnings(warnings: Warnings) -> Text {
  var text = ""
  for id, words in warnings { text.add("{id} {words}\n") }
  text
}
