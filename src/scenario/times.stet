// Reads a time, and refuses one that isn't exactly whole milliseconds.
part of scenario

// This keeps the sums of times far from the end of Duration's range, where they would be clamped.
const longest_time = 24h * 365

fn parse_time(word: Str) -> Duration {
  if time.parse_duration(word) is some(duration)
      and 0s <= duration <= longest_time
      and exact_nanoseconds(word) == duration.ms() * 1_000_000 {
    return duration
  }

  fail expected("a time such as 250ms or 1m30s, in whole milliseconds up to 365d, not {word}")
}

// `time.parse_duration` rounds down, so this adds up again a time that it has found to be in range.
// Returns none if any of the numbers leaves part of a nanosecond.
fn exact_nanoseconds(word: Str) -> Int? {
  // This turns the ISO notation into the usual one, as from P1DT2H to 1d2h.
  plain = word.trim_chars(ascii_set("+-P")).replace("T", "").lower_ascii()
  var total = 0
  for part in plain.bytes.chunks_by(byte => byte.is_digit() or byte == '.').chunks(2) {
    [number, name] = part else continue  // Only 0 has no unit.
    thousand = time.parse_duration("1000{name.utf8_lossy()}") else panic("it knows the unit")
    total += try exact_product(number, thousand.micros())
  }

  total
}

// Multiplies a decimal number of any length, or returns none if the product isn't whole.
fn exact_product(number: [u8], factor: Int) -> Int? {
  (whole, fraction) = number.cut('.')
  var carry = 0, units = 0
  for digit in reverse (fraction else []) {
    carry += Int(digit - '0') * factor
    if carry % 10 != 0 { return none }
    carry /= 10
  }

  for digit in whole { units = units * 10 + Int(digit - '0') }
  units * factor + carry
}
