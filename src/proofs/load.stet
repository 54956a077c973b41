// Why the rounding errors of catching up stay small, and why readings and events can't change an
// exact load.
part of load

spec fn is_rounded_product(product: Int, amount: Int, fraction: Int) -> Bool {
  2 * (product * whole - amount * fraction).abs() <= whole
}

// Whether `fraction` is base^exponent, to within `slack` halves of its last bit.
spec fn is_near_power(fraction: Int, base: Int, exponent: Int, slack: Int) -> Bool {
  denominator = Int(whole).power(exponent)
  2 * (fraction * denominator - whole * base.power(exponent)).abs() <= slack * denominator
}

proof fn gap_shrinks_by_power(level: Int, count: Int, rate: Int, samples: Int) {
  require samples >= 0
  claim after_each_sample(level, count, rate, samples)
    == count * Int(whole).power(samples) + (level - count) * rate.power(samples)

  if samples > 0 { gap_shrinks_by_power(level, count, rate, samples - 1) }
}

proof fn next_bit(number: u64, bit: Int) {
  require 0 <= bit < 64
  claim number % (1 << (bit + 1))
    == number % (1 << bit) + if (number >> bit) & 1 == 1 { 1 << bit } else { 0 }
}

// A product's error is at most those of its factors, and one more rounding.
proof fn errors_add(a: Fraction, b: Fraction, base: Fraction, m: Int, n: Int, a_slack: Int) {
  require m >= 0, n >= 0
  require is_near_power(a, base, m, a_slack), is_near_power(b, base, n, n - 1)
  claim is_near_power(scale(a, b), base, m + n, a_slack + n)

  power_of_sum(base, m, n)
  power_of_sum(whole, m, n)
  power_grows_with_base(base, whole, m)
  spec a_unit = Int(whole).power(m)
  spec b_unit = Int(whole).power(n)
  spec a_error = 2 * (a * a_unit - whole * base.power(m))
  spec b_error = 2 * (b * b_unit - whole * base.power(n))
  product_is_bounded(2 * (scale(a, b) * whole - a * b), whole, a_unit * b_unit, a_unit * b_unit)
  product_is_bounded(a_error, a_slack * a_unit, b * b_unit, whole * b_unit)
  product_is_bounded(b_error, (n - 1) * b_unit, base.power(m), a_unit)
}

proof fn scaled_gap_is_near(gap: Int, kept: Int, gap_left: Int, rate: Int, samples: Int) {
  require gap >= 0
  require is_near_power(kept, rate, samples, samples), is_rounded_product(gap_left, gap, kept)
  claim {
    denominator = Int(whole).power(samples)
    error = gap_left * denominator - gap * rate.power(samples)
    2 * whole * error.abs() <= (whole + gap * samples) * denominator
  }

  spec unit = Int(whole).power(samples)

  // One part of the error is from rounding the gap.
  product_is_bounded(2 * (gap_left * whole - gap * kept), whole, unit, unit)

  // The other is the power's own error, times the gap.
  product_is_bounded(2 * (kept * unit - whole * rate.power(samples)), samples * unit, gap, gap)
}

proof fn product_is_bounded(error: Int, error_limit: Int, factor: Int, factor_limit: Int) {
  require error.abs() <= error_limit, 0 <= factor <= factor_limit
  claim -error_limit * factor_limit <= error * factor <= error_limit * factor_limit
}

// Cutting a stretch in two changes nothing, to the last bit. Only the prover runs this.
pub fn pieces_do_not_matter(load: ExactLoad, cut: Nanos, end: Nanos, runnable: Size) -> Bool {
  proved require load.now <= cut <= end
  claim result

  var at_once = copy load, in_pieces = copy load
  at_once.advance(end, runnable)
  in_pieces.advance(cut, runnable)
  in_pieces.advance(end, runnable)
  at_once == in_pieces
}
