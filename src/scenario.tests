import ./samples { Company, filing_of, garden, gas, street }

const whole_format = """
  # Every kind of line.
  owner gas
  line gas 20,-50 20,50
  owner water marking 1m30s

  at 0s network drop 30% repeat 10% delay 5ms..2s
  at 0s link gas delay 20s  # A slow link.
  at 1s open T1 10,0 0,10 gas
  at 2s redraw T1 0,0 30,10 water gas
  at 2s redraw T1 0,0 10,10
  at 2.5s crash collector
  at 3s restart water
  at 3s crashes every 1s..9s for 2s
  at 1h settle
  """

test "every kind of line is read" {
  scenario = parse(whole_format)
  expect scenario.utilities == [gas, Utility { name: "water", lines: [], marking_time: 90s }]
  expect scenario.steps.map(step => step.at) == [0s, 0s, 1s, 2s, 2s, 2500ms, 3s, 3s, 1h]
  expect scenario.steps.map(step => step.action) == [
    :set_network(Conditions { drop: 30, repeat: 10, delay: Delay { shortest: 5ms, longest: 2s } }),
    :set_link("gas", Conditions { delay: Delay { shortest: 20s, longest: 20s } }),
    :draw(filing_of(garden, ["gas"])),
    :draw(filing_of(street, ["gas", "water"])),
    :draw(filing_of(garden, ["gas", "water"])),
    :crash(:collector),
    :restart(:owner("water")),
    :set_crashes(Crashes {
      gap: Delay { shortest: 1s, longest: 9s },
      downtime: Delay { shortest: 2s, longest: 2s },
    }),
    :settle,
  ]
}

// Returns what's said about this line, when it comes third.
fn complaint(line: Str) -> Text {
  _ = parse("owner gas\nat 1s open T1 0,0 1,1 gas\n{line}") catch e {
    expect e.number == 3
    return e.message
  }

  "accepted"
}

test "a line that doesn't fit the earlier ones is refused" {
  expect complaint("owner gas") == "there is already a node named gas"
  expect complaint("owner collector") == "there is already a node named collector"
  expect complaint("at 0s settle") == "0s is earlier than the step before it"
  expect complaint("at 1s open T1 0,0 1,1 gas") == "T1 is already open"
  expect complaint("at 1s redraw T2 0,0 1,1 gas") == "T2 hasn't been opened"
  expect complaint("at 1s renew T2") == "T2 hasn't been opened"
  expect complaint("at 1s cancel T2") == "T2 hasn't been opened"
  expect complaint("at 1s open T2 0,0 1,1") == "a ticket has to list at least one owner"
  expect complaint("at 1s open T2 0,0 1,1 gas gas") == "gas is listed twice"
  expect complaint("at 1s redraw T1 0,0 1,1 gas gas") == "gas is listed twice"
  line =
    each("line oil 0,0 1,1", "at 1s crash oil", "at 1s link oil", "at 1s redraw T1 0,0 1,1 oil")
  expect complaint(line) == "no earlier line declares owner oil"
}

test "a malformed or out-of-range value is refused" {
  for word in ["soon", "-1s", "366d", "1500us", "99999999999999999999s"] {
    expect complaint("at {word} settle").starts_with("expected a time")
  }

  for word in ["5", "5,", "1,2,3", "0,1000000001"] {
    expect complaint("line gas 0,0 {word}").starts_with("expected a point")
  }

  expect complaint("at 1s network drop 101%") == "expected 0% to 100%, not 101%"
  expect complaint("at 1s network delay 2s..1s") == "expected the shorter delay first, not 2s..1s"
  expect complaint("at 1s network drop").starts_with("expected drop N%")
  expect complaint("at 1s crashes every 0s..1s for 1s").starts_with("expected at least 1ms")
  expect complaint("at 1s open T2 0,0") == "expected open TICKET X,Y X,Y OWNER..."
  expect complaint("at 1s renew T1 gas") == "expected renew TICKET"
  expect complaint("at 1s cancel") == "expected cancel TICKET"
  expect complaint("at 1s").starts_with("expected open, redraw")
  expect complaint("owner g@s").starts_with("expected a name")
  expect complaint("dig").starts_with("expected owner NAME")
}

test "a damaged scenario is read or refused, and never panics" (position: u16, new_byte: u8?) {
  var bytes = copy whole_format.bytes
  index = Int(position) % bytes.size
  if new_byte is some(byte) { bytes[index] = byte } else { bytes.truncate(index) }
  text = bytes.utf8_lossy()
  _ = parse(text) catch e { expect 1 <= e.number <= text.lines().size }
}

expect parse(whole_format.replace("at 1h", "\nt 1h")) fails BadLine { number: 15, .. }

test "each owner gets its own lines, however they're spaced and mixed" (
  buried: List<(Company, Line)>,
) {
  var text = "owner gas\nowner water\nowner power\n"
  for (company, Line { from, to }) in buried {
    text.add(" line\t{company.name}  {from.x},{from.y} {to.x},{to.y}# line gas 0,0 1,1\r\n")
    text.add("at 0s settle\n")
  }

  expect parse(text).utilities.map(utility => utility.lines)
    == Company.all.map(company => buried.filter(pair => pair.0 == company).map(pair => pair.1))
}

test "a redraw's new owners follow the earlier ones, in the order named" (
  first: Company,
  redraws: List<List<Company>>,
) {
  var text = "owner gas\nowner water\nowner power\nat 0s open T1 0,0 10,10 {first.name}"
  var listed: List<Text> = [first.name]
  var lists: List<List<Text>> = [listed]
  for companies in redraws {
    text.add("\nat 0s redraw T1 0,0 10,10")
    for company in Set.of(companies) {
      text.add(" {company.name}")
      listed.push_unique(company.name)
    }

    lists.push(listed)
  }

  expect parse(text).steps.map(step => step.action)
    == lists.map(owners => Action.draw(filing_of(garden, owners)))
}

test "a comment that ends at a lone CR doesn't hide the gas main on the next line" {
  expect complaint("owner power # see below\rline gas 0,0 1,1")
    == "expected LF or CR LF at the end of each line"
}

// What Unicode counts as the end of a line, and what a careless conversion leaves.
const line_endings: List<Text> = [
  "\n",
  "\r\n",
  "\r",
  "\u{b}",
  "\u{c}",
  "\u{85}",
  "\u{2028}",
  "\u{2029}",
  "\r\r\n",
  "\n\r",
]

test "however a line ends, the next is read or the scenario is refused" {
  lines = whole_format.lines()
  at = each(0..lines.size)
  comment = each("", " # a note", " #")
  ending = each(line_endings)
  text = "{lines[..at + 1].join("\n")}{comment}{ending}{lines[at + 1..].join("\n")}"
  scenario = parse(text) catch e {
    expect not ending.has('\n') and e.number == at + 1
    return
  }

  expect scenario == parse(whole_format)
}

test "a # in a name doesn't drop the owners that are listed after it" {
  text = "owner water#1\nowner gas\nat 0s open T1 0,0 30,10 water#1 gas"
  expect parse(text) fails BadLine { number: 1, .. }
  expect complaint("at 1s redraw T1 0,0 30,10 gas#2 gas")
    == "expected # only at the start of a comment, not inside gas#2"
}

test "a comment may hold a # of its own" {
  comment = each("## pipe#1", "#pipe#1", "at 1s settle #1", "at 1s settle# pipe#1")
  expect complaint(comment) == "accepted"
}

test "whatever is inside a name, the ticket lists every owner as written or is refused" {
  name = "water{Char(u8(each(0..128)))}1"
  text = "owner {name}\nowner gas\nat 0s open T1 0,0 30,10 {name} gas"
  scenario = parse(text) catch _ {
    expect not name.bytes.all(byte => byte.is_letter() or byte.is_digit() or byte is '-' | '_')
    return
  }

  expect scenario.steps.map(step => step.action) == [:draw(filing_of(street, [name, "gas"]))]
}

test "no step may follow end, though other lines may" {
  step = each("at 1s settle", "at 2s settle", "at 1s end")
  expect parse("at 1s end\n{step}") fails BadLine { number: 2, message: "no step may follow end" }
  expect parse("at 1s end\nowner gas\nline gas 0,0 1,1").steps == [Step { at: 1s, action: :end }]
}

test "valid may appear once, anywhere, and is at least 1ms" {
  expect parse("owner gas").validity is none
  expect parse(each("valid 1ms\nat 1s end", "at 1s end\nvalid 1ms")).validity == 1ms
  expect parse("valid 1s\nvalid 1s") fails BadLine {
    number: 2,
    message: "valid may only be given once",
  }

  expect complaint("valid 0s") == "expected a valid time of at least 1ms, not 0s"
  expect complaint("valid 366d").starts_with("expected a time")
}

test "a call is refused for its ticket before its owner" {
  expect complaint("at 1s phone T2 oil") == "T2 hasn't been opened"
  expect complaint("at 1s phone T1 oil") == "no earlier line declares owner oil"
  expect complaint("at 1s phone T1 collector") == "no earlier line declares owner collector"
  expect complaint("at 1s phone {each("", "T1", "T1 gas gas")}") == "expected phone TICKET OWNER"
}

test "a call may be to any owner that an earlier step listed on that ticket" {
  steps = """
    owner gas
    owner water
    at 0s open T1 0,0 1,1 gas
    at 0s open T2 0,0 1,1 gas
    at 0s redraw T1 0,0 1,1 water
    """
  name = each("gas", "water")
  expect parse("{steps}\nat 0s phone T1 {name}").steps.last()?.action == :phone("T1", name)
  expect parse("{steps}\nat 0s phone T2 water") fails BadLine {
    number: 6,
    message: "T2 doesn't list water",
  }
}
