test "every unit" {
  expect parse("0s") == 0 and parse("7ns") == 7 and parse("7us") == 7000
  expect parse("7ms") == 7_000_000 and parse("7s") == 7_000_000_000
  expect parse("2m") == parse("120s") and parse("2h") == parse("120m")
  expect parse("2d") == parse("48h")
}

test "a fraction is exact" {
  expect parse("1.5us") == 1500 and parse("0.000000001s") == 1 and parse("0.25m") == parse("15s")
  expect parse("36499.999999999d") == longest - 86_400
}

test "a fraction can have more zeros than an Int has digits" {
  expect parse("0.50000000000000000000s") == 500 * millisecond
}

test "a century is the longest time" {
  expect parse("36500d") == longest
  expect parse("3153600000000000001ns") is none
}

test "what isn't a time is refused" {
  text =
    each("", "5", "ms", "-1ms", "+1ms", "1.ms", ".5ms", "1.2.3s", "1e3s", "1 s", "1sm", "1.5ns")
  expect parse(text) is none
}

test "a number that overflows is refused" {
  expect parse(each("9223372036854775808ns", "9223372036854775807d", "9223372036.9s")) is none
}

test "any time can be written in seconds" (time: Nanos) {
  expect parse("{time / second}.{(time % second).zero_pad(9)}s") == time
}

// Sixteen places tell any two nanoseconds apart, even in days. So if the division leaves something
// over, the digits fall between two of them.
test "a decimal of any length is read if it's whole nanoseconds, and not otherwise" (
  time: Nanos,
  unit: Unit,
  extra_places: u8,
) {
  var number = "{time / unit.nanos}.", left_over = time % unit.nanos
  for _ in 0..16 + Int(extra_places) {
    number.add_int(left_over * 10 / unit.nanos)
    left_over = left_over * 10 % unit.nanos
  }

  expect parse("{number}{unit.name}") == if left_over == 0 { time } else { none }
  expect parse("{number}1{unit.name}") is none
}

expect text(1500) == "1500ns" and text(90 * second) == "90s" and text(longest) == "36500d"

test "a time that's written reads back" (time: Nanos) { expect parse(text(time)) == time }
