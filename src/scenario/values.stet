// Reads the values in a line, other than times, which are in times.stet.
part of scenario

const name_bytes = ascii_set_where(c => c is 'a'..='z' | 'A'..='Z' | '0'..='9' | '-' | '_')

fn parse_name(word: Str) -> Text {
  if not word.bytes.all(byte => name_bytes.has(byte)) {
    fail expected("a name of letters, digits, - and _, not {word}")
  }

  word
}

fn parse_point(word: Str) -> Point {
  if word.cut(',') is (first, some(second))
      and parse_coordinate(first) is some(x)
      and parse_coordinate(second) is some(y) {
    return Point { x, y }
  }

  fail expected("a point such as 20,-5, in whole metres up to a billion, not {word}")
}

// The claims above rest on `parse_point`, so this says what it gives.
pub proof fn a_point_reads_back(x: Coordinate, y: Coordinate) {
  claim parse_point("{x},{y}") == Point { x, y }
}

fn parse_coordinate(word: Str) -> Coordinate? { Coordinate.of(try word.to_int()) }

fn parse_conditions(words: [Str]) -> Conditions {
  var conditions = Conditions {}
  for setting in words.chunks(2) {
    match setting {
      ["drop", word] => conditions.drop = parse_percent(word)
      ["repeat", word] => conditions.repeat = parse_percent(word)
      ["delay", word] => conditions.delay = parse_delay(word)
      else => fail expected("drop N%, repeat N% or delay TIME[..TIME]")
    }
  }

  conditions
}

fn parse_crashes(gap_word: Str, downtime_word: Str) -> Crashes {
  gap = parse_delay(gap_word)
  if gap.shortest <= 0s {
    fail expected("at least 1ms between crashes, not {gap_word}")
  }

  Crashes { gap, downtime: parse_delay(downtime_word) }
}

fn parse_delay(word: Str) -> Delay {
  // A third dot would be read as a decimal point.
  if word.contains("...") { fail expected("two dots between the times, not {word}") }

  (first, second) = word.cut_text("..")
  shortest = parse_time(first)
  longest = parse_time(second else first)
  if longest < shortest { fail expected("the shorter delay first, not {word}") }
  Delay { shortest, longest }
}

fn parse_percent(word: Str) -> Percent {
  if word.strip_suffix("%")?.parse_digits(10) is some(n) and n <= 100 { return Percent(n) }
  fail expected("0% to 100%, not {word}")
}
