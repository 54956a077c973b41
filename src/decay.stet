// The arithmetic that both kinds of load share. A load is three averages of the number of runnable
// tasks, over 1, 5 and 15 minutes, and each update moves them part of the way toward a target.
import ./nanos

part proofs/decay

pub const update_period = 5 * nanos.second

// A level is a number of tasks with 32 bits after the point. With Linux's 11, catching up in one go
// would round visibly differently from making each update in turn.
pub type Level = Int where it >= 0
pub const one_task = 1 << 32

// A fraction has 62, because its rounding errors are multiplied by the number of tasks.
pub type Fraction = Int where 0 <= it <= whole_fraction
const whole_fraction = 1 << 62

// How much of each average is left after an update: e^(-5/60), e^(-5/300) and e^(-5/900).
pub const rates: [Fraction; 3] = [
  4_242_955_963_278_260_529, 4_535_461_553_111_609_846, 4_586_136_576_931_607_652,
]

// Returns the three averages, to two decimal places.
pub fn figures(levels: [Level; 3]) -> List<Text> {
  levels.map(level => {
    hundredths =
      level.mul_div(100, one_task, :half_up) else panic("the result is less than the level")
    "{hundredths / 100}.{(hundredths % 100).zero_pad(2)}"
  })
}

// Each update shrinks the gap between an average and its target by the same rate, so n updates
// shrink it by that rate to the nth power.
pub fn catch_up(level: Level, target: Level, rate: Fraction, updates: u64) -> Level {
  // An average never overshoots its target or moves away from it.
  claim min(level, target) <= result <= max(level, target)

  // It gives what making each update in turn would, with no rounding, to within half of a level's
  // last bit, and 2^-63 of the gap for each update.
  claim {
    denominator = Int(whole_fraction).power(updates)
    error = result * denominator - after_each_update(level, target, rate, updates)
    2 * whole_fraction * error.abs()
      <= (whole_fraction + (level - target).abs() * updates) * denominator
  }

  // It multiplies at most twice for each bit of the number of updates, and once more.
  claim scale.calls.size <= 2 * updates.bit_width() + 1

  kept = power(rate, updates)
  gap = (level - target).abs()
  gap_left = scale(gap, kept)
  proof gap_shrinks_by_power(level, target, rate, updates)
  proof scaled_gap_is_near(gap, kept, gap_left, rate, updates)
  if level >= target { target + gap_left } else { target - gap_left }
}

// The definition of a load average: each update keeps `rate` of it, and takes the rest from the
// target. Nothing is rounded, so the result is a numerator over whole_fraction^updates.
spec fn after_each_update(level: Int, target: Int, rate: Int, updates: Int) -> Int {
  if updates <= 0 { return level }
  after_each_update(level, target, rate, updates - 1) * rate
    + target * (whole_fraction - rate) * Int(whole_fraction).power(updates - 1)
}

// Squares and multiplies, with one round for each bit of the exponent.
fn power(base: Fraction, exponent: u64) -> Fraction {
  claim scale.calls.size <= 2 * exponent.bit_width()
  claim is_near_power(result, base, exponent, exponent)

  var product: Fraction = whole_fraction, square = base
  for bit in 0..exponent.bit_width() {
    // Squaring doubles an error, so each error grows only in step with its exponent.
    invariant is_near_power(square, base, 1 << bit, (1 << bit) - 1)

    // The product covers the exponent's bits below this one.
    invariant is_near_power(product, base, exponent % (1 << bit), exponent % (1 << bit))

    proof next_bit(exponent, bit)
    proof errors_add(product, square, base, exponent % (1 << bit), 1 << bit, exponent % (1 << bit))
    proof errors_add(square, square, base, 1 << bit, 1 << bit, (1 << bit) - 1)

    if (exponent >> bit) & 1 == 1 { product = scale(product, square) }
    square = scale(square, square)
  }

  product
}

// Rounds to the nearest.
fn scale(amount: Level, fraction: Fraction) -> Level {
  claim result <= amount
  claim is_rounded_product(result, amount, fraction)

  Int((i128(amount) * fraction + whole_fraction / 2) / whole_fraction)
}
