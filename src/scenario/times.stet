// Reads a time, and refuses one that isn't exactly whole milliseconds.
part of scenario

// This keeps the sums of times far from the end of Duration's range, where they would be clamped.
const longest_time = 24h * 365

// `time.parse_duration` decides what a time looks like, but rounds down to the microsecond. So the
// word is added up again exactly, once it's known to be well formed and too small to overflow.
fn parse_time(word: Str) -> Duration {
  if time.parse_duration(word) is some(duration)
      and 0s <= duration <= longest_time
      and exact_nanoseconds(word) == duration.ms() * 1_000_000 {
    return duration
  }

  fail expected("a time such as 250ms or 1m30s, in whole milliseconds up to 365d, not {word}")
}

// Adds up a time's parts, each of which is a number and a unit. Returns none if one of them leaves
// part of a nanosecond.
fn exact_nanoseconds(word: Str) -> Int? {
  plain = in_plain_notation(word)
  var total = 0
  for part in plain.bytes.chunks_by(byte => byte.is_digit() or byte == '.').chunks(2) {
    [number, unit] = part else continue  // Only 0 has no unit.
    total += try exact_product(number, nanoseconds_in(unit))
  }

  total
}

// Drops any sign, and turns the ISO notation into the usual one, as from P1DT2H to 1d2h.
fn in_plain_notation(word: Str) -> Text {
  word.trim_chars(ascii_set("+-P")).replace("T", "").lower_ascii()
}

// This asks the library, so that there's no second list of units to keep in step with it. A
// Duration can't hold less than a microsecond, but a thousand units have as many microseconds as
// one unit has nanoseconds.
fn nanoseconds_in(unit: [u8]) -> Int {
  thousand = time.parse_duration("1000{unit.utf8_lossy()}") else panic("it knows the unit")
  thousand.micros()
}

// Multiplies a decimal number of any length, or returns none if the product isn't whole.
fn exact_product(number: [u8], factor: Int) -> Int? {
  (whole, fraction) = number.cut('.')
  from_fraction = try fraction_product(fraction else [], factor)
  var units = 0
  for digit in whole { units = units * 10 + Int(digit - '0') }
  units * factor + from_fraction
}

// Multiplies by the digits after a decimal point, or returns none if the product isn't whole.
//
// There may be too many digits for an Int, so this is long multiplication, which starts at the last
// digit and keeps only a carry that's less than the factor. Each step gives one decimal place of
// the product, and those all have to be 0.
fn fraction_product(digits: [u8], factor: Int) -> Int? {
  var carry = 0
  for digit in reverse digits {
    carry += Int(digit - '0') * factor
    if carry % 10 != 0 { return none }
    carry /= 10
  }

  carry
}
