// The 1, 5 and 15 minute load averages: running means of the number of runnable tasks, which are
// updated every five seconds. LoadAverages samples that number, and ExactLoad takes its mean.
import ./nanos { Nanos }

part proofs/load

const sample_period = 5 * nanos.second

// An average has 32 bits after the point. With Linux's 11, catching up in one go would round
// visibly differently from taking each sample in turn.
const one = 1 << 32

// A fraction has 62, because its rounding errors are multiplied by the number of tasks.
const whole = 1 << 62

type Level = Int where it >= 0
type Fraction = Int where 0 <= it <= whole

// How much of each average is left after a sample: e^(-5/60), e^(-5/300) and e^(-5/900).
const decay_rates: [Fraction; 3] = [
  4_242_955_963_278_260_529, 4_535_461_553_111_609_846, 4_586_136_576_931_607_652,
]

pub type LoadAverages { levels: [Level; 3] = [0; 3], next_sample: Int = sample_period }
  claim @next_sample >= sample_period and @next_sample % sample_period == 0

pub fn LoadAverages.new() -> LoadAverages { LoadAverages {} }

// Takes all of the samples that are due by `now`. The count has been `runnable` since the last
// call.
pub fn LoadAverages.advance(edit self, now: Nanos, runnable: Size) {
  // Each sample is taken once, and counts toward each average.
  claim @samples_taken() == max((old self).samples_taken(), now / sample_period)
  claim every i in 0..3 {
    due = @samples_taken() - (old self).samples_taken()
    if due == 0 {
      @levels[i] == (old @levels)[i]
    } else {
      @levels[i] == catch_up((old @levels)[i], runnable * one, decay_rates[i], u64(due))
    }
  }

  // However many are due, each average catches up in one go.
  claim catch_up.calls.size <= 3
  claim never uses scale except [catch_up]

  if now < @next_sample { return }

  samples = (now - @next_sample) / sample_period + 1
  @next_sample += samples * sample_period
  for i, rate in decay_rates {
    @levels[i] = catch_up(@levels[i], runnable * one, rate, u64(samples))
  }
}

spec fn LoadAverages.samples_taken(self) -> Int { @next_sample / sample_period - 1 }

pub spec fn LoadAverages.is_up_to(self, now: Int) -> Bool {
  @samples_taken() == now / sample_period
}

pub fn LoadAverages.figures(self) -> List<Text> { figures_of(@levels) }

// The nanoseconds that tasks were runnable for, added up over the tasks.
type Demand = Int where it >= 0

pub type ExactLoad {
  pub readonly now: Nanos = 0,
  next_update: Int = sample_period,
  demand: Demand = 0,  // since the last update
  ended: Streak = Streak {},
}
  claim @next_update % sample_period == 0 and @next_update - sample_period <= @now < @next_update

pub fn ExactLoad.new() -> ExactLoad { ExactLoad {} }

// Makes all of the updates that are due by `now`. The count has been `runnable` since the last
// call.
pub fn ExactLoad.advance(edit self, now: Nanos, runnable: Size) {
  proved require now >= @now

  claim @now == now

  // Time counts toward its own five seconds, and the averages get only their total, as they end.
  // By `pieces_do_not_matter`, a longer call does the same for each five seconds in turn.
  claim {
    total = old @demand + runnable * (now - old @now)
    (if now < old @next_update { @demand == total and @ended == old @ended })
      and if now == old @next_update {
        @demand == 0 and @ended == (old @ended).followed_by(total, 1)
      }
  }

  // However many updates are due, each average catches up at most twice.
  claim catch_up.calls.size <= 6
  claim never uses scale except [catch_up]

  if now >= @next_update {
    full_periods = (now - @next_update) / sample_period
    @ended = @ended
      .followed_by(@demand + runnable * (@next_update - @now), 1)
      .followed_by(runnable * sample_period, full_periods)
    @now = @next_update + full_periods * sample_period
    @next_update = @now + sample_period
    @demand = 0
  }

  @demand += runnable * (now - @now)
  @now = now
}

pub fn ExactLoad.figures(self) -> List<Text> { figures_of(@ended.levels()) }

// The latest five-second periods that all had the same demand, and the averages before them. A
// streak is always caught up in one go, so not even the rounding depends on where events fell.
type Streak { before: [Level; 3] = [0; 3], demand: Demand = 0, periods: Size = 0 }

fn Streak.followed_by(self, demand: Demand, periods: Size) -> Streak {
  if periods == 0 or demand == @demand { return Streak { ..self, periods: @periods + periods } }
  Streak { before: @levels(), demand, periods }
}

// Returns the averages at the end of the streak.
fn Streak.levels(self) -> [Level; 3] {
  // An average never overshoots the mean count, or moves away from it.
  claim every i in 0..3 {
    count = @demand * one / sample_period
    min(@before[i], count) <= result[i] <= max(@before[i], count)
  }

  claim catch_up.calls.size <= 3
  claim never uses scale except [catch_up]

  mean = Int(i128(@demand) * one / sample_period)
  var levels = @before
  for i, rate in decay_rates {
    // A true average never quite reaches the mean, so this stops one bit short. Otherwise one that
    // climbs toward 0.125 would get there, and be shown as 0.13.
    target = mean + (levels[i] - mean).sign()
    levels[i] = catch_up(levels[i], target, rate, u64(@periods))
  }

  levels
}

// Returns the three averages, to two decimal places.
fn figures_of(levels: [Level; 3]) -> List<Text> {
  levels.map(level => {
    hundredths = level.mul_div(100, one, :half_up) else panic("the result is less than the level")
    "{hundredths / 100}.{(hundredths % 100).zero_pad(2)}"
  })
}

// Each sample shrinks the gap between an average and the count by the same rate, so n samples
// shrink it by that rate to the nth power.
fn catch_up(level: Level, target: Level, rate: Fraction, samples: u64) -> Level {
  // An average never overshoots the count or moves away from it. So it can't rise while idle.
  claim min(level, target) <= result <= max(level, target)

  // It gives what taking each sample in turn would, with no rounding, to within half of a level's
  // last bit, and 2^-63 of the gap for each sample.
  claim {
    denominator = Int(whole).power(samples)
    error = result * denominator - after_each_sample(level, target, rate, samples)
    2 * whole * error.abs() <= (whole + (level - target).abs() * samples) * denominator
  }

  // It multiplies at most twice for each bit of the number of samples, and once more.
  claim scale.calls.size <= 2 * samples.bit_width() + 1

  kept = power(rate, samples)
  gap = (level - target).abs()
  gap_left = scale(gap, kept)
  proof gap_shrinks_by_power(level, target, rate, samples)
  proof scaled_gap_is_near(gap, kept, gap_left, rate, samples)
  if level >= target { target + gap_left } else { target - gap_left }
}

// The definition of a load average: each sample keeps `rate` of it, and takes the rest from the
// count. Nothing is rounded, so the result is a numerator over whole^samples.
spec fn after_each_sample(level: Int, count: Int, rate: Int, samples: Int) -> Int {
  if samples <= 0 { return level }
  after_each_sample(level, count, rate, samples - 1) * rate
    + count * (whole - rate) * Int(whole).power(samples - 1)
}

// Squares and multiplies, with one round for each bit of the exponent.
fn power(base: Fraction, exponent: u64) -> Fraction {
  claim scale.calls.size <= 2 * exponent.bit_width()
  claim is_near_power(result, base, exponent, exponent)

  var product: Fraction = whole, square = base
  for bit in 0..exponent.bit_width() {
    // Squaring doubles an error, so each error grows only in step with its exponent.
    invariant is_near_power(square, base, 1 << bit, (1 << bit) - 1)

    // The product covers the exponent's bits below this one.
    invariant is_near_power(product, base, exponent % (1 << bit), exponent % (1 << bit))

    proof next_bit(exponent, bit)
    proof errors_add(product, square, base, exponent % (1 << bit), 1 << bit, exponent % (1 << bit))
    proof errors_add(square, square, base, 1 << bit, 1 << bit, (1 << bit) - 1)

    if (exponent >> bit) & 1 == 1 { product = scale(product, square) }
    square = scale(square, square)
  }

  product
}

// Rounds to the nearest.
fn scale(amount: Level, fraction: Fraction) -> Level {
  claim result <= amount
  claim is_rounded_product(result, amount, fraction)

  Int((i128(amount) * fraction + whole / 2) / whole)
}
