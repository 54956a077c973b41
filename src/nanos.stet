// Simulated time, in whole nanoseconds, and how a user writes it.

pub const microsecond = 1000
pub const millisecond = 1000 * microsecond
pub const second = 1000 * millisecond
const day = 86_400 * second

// About a century. It's short enough that the sum of any two times fits in 64 bits.
pub const longest = 36_500 * day

pub type Nanos = Int where 0 <= it <= longest
pub type Length = Int where 1 <= it <= longest

// A time as a whole number of some unit, which may be longer than a nanosecond.
pub type Count = Int where 0 <= it <= longest

// For messages about text that `parse` refuses.
pub const expected_form = "a time such as 250us or 1.5s, in whole nanoseconds and at most 36500d"

table Unit | nanos: Length {
  ns       | 1
  us       | microsecond
  ms       | millisecond
  s        | second
  m        | 60 * second
  h        | 3600 * second
  d        | day
}

// Reads a time such as "250us" or "1.5s". Returns none if it's malformed, is too long, or isn't a
// whole number of nanoseconds.
pub fn parse(text: Str) -> Nanos? {
  for unit in Unit.all {
    number = text.strip_suffix(unit.name) else continue
    if parse_scaled(number, unit.nanos) is some(nanos) { return Nanos.of(nanos) }
  }

  none
}

// The value of an option that takes a length of time, such as --interval or --unit.
pub data LengthOption { length: Length }

LengthOption is Shown {
  fn text(self) -> Text { text(@length) }
}

pub LengthOption is FromText {
  misfit =
    "must be a length of time, such as 250us or 1.5s, in whole nanoseconds, from 1ns to 36500d"

  fn read(word: Str) -> LengthOption? { LengthOption { length: try Length.of(try parse(word)) } }
}

// Returns a decimal number times `scale`, or none unless that's a whole number that fits in an Int.
pub fn parse_scaled(number: Str, scale: Length) -> Int? {
  claim if result is some(scaled) { scaled >= 0 }

  (whole, fraction) = number.cut('.')
  scaled_whole = try (try whole.parse_digits(10)).checked_mul(scale)
  written = fraction else return scaled_whole
  if written.is_empty() { return none }

  // Zeros at the end change nothing, and there may be more of them than fit in an Int.
  digits = written.trim_end_chars("0")
  if digits.is_empty() { return scaled_whole }

  denominator = try Int(10).checked_pow(digits.size)
  numerator = i128(try digits.parse_digits(10)) * scale
  if numerator % denominator != 0 { return none }
  Int.of(scaled_whole + numerator / denominator)
}

// Writes a time in the largest unit that it's a whole number of.
pub fn text(time: Nanos) -> Text {
  if time == 0 { return "0s" }
  unit = Unit.all.last_where(each_unit => time % each_unit.nanos == 0)
    else panic("every time is a whole number of nanoseconds")
  "{time / unit.nanos}{unit.name}"
}
