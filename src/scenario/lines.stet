// Reads a scenario's lines, each in the light of those before it.
part of scenario

const usual_marking_time = 5s

pub data BadLine { number: Int, message: Text }

data Mistake { message: Text }

// What has been read so far.
type Draft {
  utilities: Map<OwnerName, Utility> = Map(),
  listed: Map<TicketId, Owners> = Map(),
  cancelled: Set<TicketId> = Set(),
  validity: Duration? = none,
  steps: List<Step> = [],
}
  claim every name, utility in @utilities { utility.name == name }
  claim keeps_every_owner(@steps)
  claim every step in @steps {
    if step.action is :draw(filing) {
      @listed.get(filing.ticket) is some(owners)
        and every name in filing.owners { owners.has(name) }
    }
  }

// If these words declare a buried line, whether its owner has it.
spec fn has_declared_line(utilities: [Utility], words: [Str]) -> Bool {
  ["line", owner, from, to] = words else return true
  parse_point(from) returns start and parse_point(to) returns end and any utility in utilities {
    utility.name == owner and utility.lines.has(Line { from: start, to: end })
  }
}

// If these words give the valid time, whether it's this one.
spec fn has_declared_validity(validity: Duration?, words: [Str]) -> Bool {
  ["valid", word] = words else return true
  parse_time(word) returns written and validity == written
}

spec fn is_step(line: Str) -> Bool { words_of(line) is ["at", ..] }

// Whether the step is a draw just if these words open or redraw a ticket, and is then for their
// ticket and corners, and for every owner that they name. Likewise for renewing, cancelling and
// phoning.
spec fn is_ticket_step_as_written(step: Step, words: [Str]) -> Bool {
  if words is ["at", _, "renew", id] { return step.action == :renew(id) }
  if words is ["at", _, "cancel", id] { return step.action == :cancel(id) }
  if words is ["at", _, "phone", id, owner] { return step.action == :phone(id, owner) }
  ["at", _, "open" | "redraw", id, a, b, ..] =
    words else return step.action is not :draw(_) | :renew(_) | :cancel(_) | :phone(_, _)
  step.action is :draw(filing)
    and filing.ticket == id
    and parse_point(a) returns corner
    and parse_point(b) returns opposite
    and filing.boundary == Boundary.between(corner, opposite)
    and every name in words[6..] { filing.owners.has(name) }
}

spec fn are_ticket_steps_as_written(steps: [Step], lines: [Str]) -> Bool {
  written = lines.filter(line => is_step(line))
  steps.size == written.size
    and every index, step in steps { is_ticket_step_as_written(step, words_of(written[index])) }
}

pub fn parse(text: Str) -> Scenario {
  // Every buried line in the text reaches its owner.
  claim if succeeds {
    every line in text.lines() { has_declared_line(result.utilities, words_of(line)) }
  }

  // No opening, redraw, renewal, cancellation or call is lost, made up or put out of order.
  claim if succeeds { are_ticket_steps_as_written(result.steps, text.lines()) }

  // The valid time is the one that's written, wherever that is.
  claim if succeeds {
    every line in text.lines() { has_declared_validity(result.validity, words_of(line)) }
  }

  var draft = Draft {}
  for index, line in text.lines() {
    invariant every done in text.lines()[..index] {
      has_declared_line(draft.utilities.values(), words_of(done))
    }

    {
      check_nothing_is_hidden(line)
      draft.add(words_of(line))
    } catch e {
      fail BadLine { number: index + 1, message: e.message }
    }
  }

  Scenario { utilities: draft.utilities.values(), validity: draft.validity, steps: draft.steps }
}

// Refuses a line on which a comment could take in more than its writer meant it to.
fn check_nothing_is_hidden(line: Str) {
  if line.trim().chars.any(c => is_line_break(c)) {
    fail expected("LF or CR LF at the end of each line")
  }

  if line.words().first_where(word => word.has('#')) is some(word)
      and word.cut('#') is (before, some(after))
      and not before.is_empty()
      and not after.is_empty() {
    fail expected("# only at the start of a comment, not inside {word}")
  }
}

// Whether an editor may start a new line after this.
fn is_line_break(c: Char) -> Bool {
  c is '\n' | '\r' | '\u{b}' | '\u{c}' | '\u{85}' | '\u{2028}' | '\u{2029}'
}

// Leaves out any comment.
fn words_of(line: Str) -> List<Str> {
  (statement, _) = line.cut('#')
  statement.words().list()
}

fn Draft.add(edit self, words: [Str]) {
  // A line is added to those that its owner has, and nothing takes one away.
  claim every name, utility in old @utilities {
    @utilities.get(name) is some(later) and utility.lines.is_prefix_of(later.lines)
  }

  claim if succeeds and words is ["line", owner, from, to] {
    @utilities[owner].lines
      == (old @utilities)[owner].lines + [Line { from: parse_point(from), to: parse_point(to) }]
  }

  claim (old @validity) is none or @validity == old @validity
  claim if succeeds { has_declared_validity(@validity, words) }

  claim if succeeds {
    if words is ["at", ..] {
      @steps.last() is some(step)
        and @steps == old @steps + [step]
        and is_ticket_step_as_written(step, words)
    } else {
      @steps == old @steps
    }
  }

  match words {
    [] => {}
    ["owner", name] => @add_owner(name, usual_marking_time)
    ["owner", name, "marking", duration] => @add_owner(name, parse_time(duration))
    ["line", owner, from, to] => {
      name = @known_owner(owner)
      @utilities[name].lines.push(Line { from: parse_point(from), to: parse_point(to) })
    }
    ["valid", word] => @set_validity(word)
    ["at", word, ..] => {
      at = parse_time(word)
      if @steps.last()?.action is some(:end) { fail Mistake { message: "no step may follow end" } }
      if @steps.last() is some(last) and at < last.at {
        fail Mistake { message: "{word} is earlier than the step before it" }
      }

      action = @parse_action(words[2..])
      if action is :draw(filing) { @listed[filing.ticket] = filing.owners }
      if action is :cancel(id) { @cancelled.add(id) }
      @steps.push(Step { at, action })
    }
    else =>
      fail expected("owner NAME [marking TIME], line OWNER X,Y X,Y, valid TIME or at TIME ACTION")
  }
}

fn Draft.add_owner(edit self, word: Str, marking_time: Duration) {
  name = parse_name(word)
  if name == "collector" or @utilities.has(name) {
    fail Mistake { message: "there is already a node named {name}" }
  }

  @utilities[name] = Utility { name, lines: [], marking_time }
}

fn Draft.set_validity(edit self, word: Str) {
  if @validity is not none { fail Mistake { message: "valid may only be given once" } }
  validity = parse_time(word)
  if validity <= 0s { fail expected("a valid time of at least 1ms, not {word}") }
  @validity = validity
}

fn Draft.parse_action(self, words: [Str]) -> Action {
  match words {
    ["open", id, a, b, ..] => {
      @check_not_cancelled(id)
      if @listed.has(id) { fail Mistake { message: "{id} is already open" } }
      :draw(@parse_filing(id, a, b, words[4..]))
    }
    ["redraw", id, a, b, ..] => {
      @check_is_open(id)
      :draw(@parse_filing(id, a, b, words[4..]))
    }
    ["renew", id] => {
      @check_is_open(id)
      :renew(id)
    }
    ["cancel", id] => {
      @check_is_open(id)
      :cancel(id)
    }
    ["phone", id, owner] => {
      @check_is_open(id)
      name = @known_owner(owner)
      if not @listed[id].has(name) { fail Mistake { message: "{id} doesn't list {name}" } }
      :phone(id, name)
    }
    ["crash", node] => :crash(@known_node(node))
    ["restart", node] => :restart(@known_node(node))
    ["network", ..] => :set_network(parse_conditions(words[1..]))
    ["link", owner, ..] => :set_link(@known_owner(owner), parse_conditions(words[2..]))
    ["crashes", "every", gap, "for", downtime] => :set_crashes(parse_crashes(gap, downtime))
    ["settle"] => :settle
    ["end"] => :end
    ["open" | "redraw", ..] => fail expected("{words[0]} TICKET X,Y X,Y OWNER...")
    ["renew" | "cancel", ..] => fail expected("{words[0]} TICKET")
    ["phone", ..] => fail expected("phone TICKET OWNER")
    ["crash" | "restart", ..] => fail expected("{words[0]} NODE")
    ["crashes", ..] => fail expected("crashes every TIME[..TIME] for TIME[..TIME]")
    else => fail expected(
      "open, redraw, renew, cancel, phone, crash, restart, crashes, network, link OWNER, settle or end"
    )
  }
}

fn Draft.check_is_open(self, id: Str) {
  if not @listed.has(id) { fail Mistake { message: "{id} hasn't been opened" } }
  @check_not_cancelled(id)
}

fn Draft.check_not_cancelled(self, id: Str) {
  if @cancelled.has(id) { fail Mistake { message: "{id} was cancelled" } }
}

// The names are added to any owners that the ticket already has.
fn Draft.parse_filing(self, id: Str, a: Str, b: Str, names: [Str]) -> Filing {
  claim if succeeds {
    result.ticket == id and result.boundary == Boundary.between(parse_point(a), parse_point(b))
  }

  claim if succeeds {
    every name in names { result.owners.has(name) }
  }

  claim if succeeds and @listed.get(id) is some(earlier) {
    every name in earlier { result.owners.has(name) }
  }

  ticket = parse_name(id)
  boundary = Boundary.between(parse_point(a), parse_point(b))
  var named = Set<OwnerName>()
  for index, name in names {
    invariant every done in names[..index] { named.keys().has(done) }

    if not named.add(@known_owner(name)) { fail Mistake { message: "{name} is listed twice" } }
  }

  earlier = Set.of(@listed.get(id) else [])
  owners = Owners.of(earlier.union(named).keys())
    else fail Mistake { message: "a ticket has to list at least one owner" }

  Filing { ticket, boundary, owners }
}

fn Draft.known_owner(self, word: Str) -> OwnerName {
  if not @utilities.has(word) {
    fail Mistake { message: "no earlier line declares owner {word}" }
  }

  word
}

fn Draft.known_node(self, word: Str) -> Node {
  if word == "collector" { :collector } else { :owner(@known_owner(word)) }
}

fn expected(what: Str) -> Mistake { Mistake { message: "expected {what}" } }
