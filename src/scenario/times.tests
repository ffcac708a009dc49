table Unit    | before: Str | after: Str | nanoseconds: Int {
  nanosecond  | ""          | "ns"       | 1
  microsecond | "+"         | "µs"       | 1000
  millisecond | ""          | "ms"       | 1_000_000
  second      | ""          | "s"        | 1_000_000_000
  minute      | "1.5h"      | "minutes"  | 60_000_000_000
  iso_minute  | "P1DT"      | "M"        | 60_000_000_000
  hour        | ""          | "h"        | 3_600_000_000_000
  iso_day     | "P"         | "D"        | 86_400_000_000_000
  year        | ""          | "y"        | 31_536_000_000_000_000
}

type Digits = Int where 0 <= it <= 999_999
type Places = Int where 1 <= it <= 30

test "a time is taken just if it's whole milliseconds, in any unit and to any number of places" (
  digits: Digits,
  places: Places,
  is_padded: Bool,
) {
  unit = each(Unit.all)
  var scale: i128 = 1
  for _ in 0..places { scale *= 10 }
  fraction = i128(digits) % scale
  zeros = if is_padded { "0".repeat(50) } else { "" }
  word = "{unit.before}0.{"{fraction}".pad_start(places, '0')}{zeros}{unit.after}"
  start = match unit {
    :minute => 90m
    :iso_minute => 24h
    else => 0s
  }

  // Both of these are in units of the last decimal place of a nanosecond.
  written = fraction * unit.nanoseconds
  millisecond = scale * 1_000_000
  if written % millisecond == 0 {
    expect parse_time(word) == start + Duration.from_ms(Int(written / millisecond))
  } else {
    expect parse_time(word) fails Mistake { .. }
  }
}

test "a time is judged by the sum of its parts" {
  expect parse_time(each("0.5ms500us", "0.9995ms500ns", "1000000ns", "1.ms", ".001s")) == 1ms
  expect parse_time(each("0", "-0s", "PT0.000S")) == 0s
  expect parse_time(each("1ms1ns", "1000001ns", "1s0.1ns", "-0.1ns")) fails Mistake { .. }
}

test "however little is left over, the time is refused wherever it's written" {
  word = "2.000{"0".repeat(each(0, 3, 6, 20, 400))}1s"
  line = each(
    "valid {word}",
    "owner water marking {word}",
    "at {word} settle",
    "at 1s network delay {word}",
    "at 1s link gas delay 1s..{word}",
    "at 1s crashes every {word}..3s for 1s",
    "at 1s crashes every 1s for {word}",
  )
  expect complaint(line).ends_with("in whole milliseconds up to 365d, not {word}")
}

test "each unit has its own number of nanoseconds" {
  expect [nanoseconds_in("ns"), nanoseconds_in("ms"), nanoseconds_in("d")]
    == [1, 1_000_000, 86_400_000_000_000]
}
