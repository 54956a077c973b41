// Why the rounding errors of catching up stay small.
part of decay

spec fn is_rounded_product(product: Int, amount: Int, fraction: Int) -> Bool {
  2 * (product * whole_fraction - amount * fraction).abs() <= whole_fraction
}

// Whether `fraction` is base^exponent, to within `slack` halves of its last bit.
spec fn is_near_power(fraction: Int, base: Int, exponent: Int, slack: Int) -> Bool {
  denominator = Int(whole_fraction).power(exponent)
  2 * (fraction * denominator - whole_fraction * base.power(exponent)).abs() <= slack * denominator
}

proof fn gap_shrinks_by_power(level: Int, target: Int, rate: Int, updates: Int) {
  require updates >= 0
  claim after_each_update(level, target, rate, updates)
    == target * Int(whole_fraction).power(updates) + (level - target) * rate.power(updates)

  if updates > 0 { gap_shrinks_by_power(level, target, rate, updates - 1) }
}

proof fn next_bit(number: u64, bit: Int) {
  require 0 <= bit < 64
  claim number % (1 << (bit + 1))
    == number % (1 << bit) + if (number >> bit) & 1 == 1 { 1 << bit } else { 0 }
}

// A product's error is at most those of its factors, and one more rounding.
proof fn errors_add(a: Fraction, b: Fraction, base: Fraction, m: Int, n: Int, a_slack: Int) {
  require m >= 0, n >= 0
  require is_near_power(a, base, m, a_slack), is_near_power(b, base, n, n - 1)
  claim is_near_power(scale(a, b), base, m + n, a_slack + n)

  power_of_sum(base, m, n)
  power_of_sum(whole_fraction, m, n)
  power_grows_with_base(base, whole_fraction, m)
  spec a_unit = Int(whole_fraction).power(m)
  spec b_unit = Int(whole_fraction).power(n)
  spec a_error = 2 * (a * a_unit - whole_fraction * base.power(m))
  spec b_error = 2 * (b * b_unit - whole_fraction * base.power(n))
  product_is_bounded(
    2 * (scale(a, b) * whole_fraction - a * b),
    whole_fraction,
    a_unit * b_unit,
    a_unit * b_unit,
  )
  product_is_bounded(a_error, a_slack * a_unit, b * b_unit, whole_fraction * b_unit)
  product_is_bounded(b_error, (n - 1) * b_unit, base.power(m), a_unit)
}

proof fn scaled_gap_is_near(gap: Int, kept: Int, gap_left: Int, rate: Int, updates: Int) {
  require gap >= 0
  require is_near_power(kept, rate, updates, updates), is_rounded_product(gap_left, gap, kept)
  claim {
    denominator = Int(whole_fraction).power(updates)
    error = gap_left * denominator - gap * rate.power(updates)
    2 * whole_fraction * error.abs() <= (whole_fraction + gap * updates) * denominator
  }

  spec unit = Int(whole_fraction).power(updates)

  // One part of the error is from rounding the gap.
  product_is_bounded(2 * (gap_left * whole_fraction - gap * kept), whole_fraction, unit, unit)

  // The other is the power's own error, times the gap.
  product_is_bounded(
    2 * (kept * unit - whole_fraction * rate.power(updates)),
    updates * unit,
    gap,
    gap,
  )
}

proof fn product_is_bounded(error: Int, error_limit: Int, factor: Int, factor_limit: Int) {
  require error.abs() <= error_limit, 0 <= factor <= factor_limit
  claim -error_limit * factor_limit <= error * factor <= error_limit * factor_limit
}
