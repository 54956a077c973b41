// Three ways to measure the same run. The exact clock counts nanoseconds. The other two take one
// sample in each tick period, and charge the whole period to whoever it finds.
import random
import ./nanos { Length, Nanos }

part proofs/clocks

// A sampled time can be up to a tick more than the run's length.
pub type Charge = Int where 0 <= it <= 2 * nanos.longest

// An amount of time, by each of the clocks.
pub data Tally { exact: Nanos = 0, tick: Charge = 0, random: Charge = 0 }

pub fn Tally.plus(self, other: Tally) -> Tally {
  Tally { exact: @exact + other.exact, tick: @tick + other.tick, random: @random + other.random }
}

pub fn Tally.minus(self, other: Tally) -> Tally {
  Tally { exact: @exact - other.exact, tick: @tick - other.tick, random: @random - other.random }
}

pub type Clocks {
  pub readonly tick: Length,
  seed: Int,

  // The tick period of the latest reading, and the nanosecond that's sampled at random in it.
  period_start: Nanos,
  random_sample: Int,
}
  claim @period_start % @tick == 0 and @period_start <= @random_sample < @period_start + @tick
  claim @random_sample == @period_start + random_offset(@seed, @period_start / @tick, @tick)

pub fn Clocks.new(tick: Length, seed: Int) -> Clocks {
  claim result.tick == tick and result.seed == seed

  Clocks { tick, seed, period_start: 0, random_sample: random_offset(seed, 0, tick) }
}

// Returns the time that each clock has charged before `now`. The tick samples the last nanosecond
// of its period, since that's the work which a real tick interrupts.
pub fn Clocks.read(edit self, now: Nanos) -> Tally {
  claim result.exact == now
  claim result.tick == now / @tick * @tick
  claim result.tick % @tick == 0 and result.tick <= now < result.tick + @tick
  claim result.random == result.tick or result.random == result.tick + @tick

  // The random clock charges a period once its sample has passed, whatever was read before.
  claim (result.random > result.tick) == (random_offset(@seed, now / @tick, @tick) < now % @tick)
  claim @tick == old @tick and @seed == old @seed

  if not @period_start <= now < @period_start + @tick {
    period = now / @tick
    @period_start = period * @tick
    @random_sample = @period_start + random_offset(@seed, period, @tick)
  }

  sampled_early = if @random_sample < now { @tick } else { 0 }
  Tally { exact: now, tick: @period_start, random: @period_start + sampled_early }
}

// Each period has a generator of its own, so any number of periods can be skipped at no cost.
fn random_offset(seed: Int, period: Int, tick: Length) -> Nanos {
  claim result < tick

  var generator = random.stream(seed, period)
  generator.below(tick)
}
