// How far chance alone moves a sampled total. An account that has x of a tick period T is charged
// T by the random clock with probability x / T, so that period adds x * (T - x) to its variance.
import ./clocks { Tally }
import ./machine { Owner }
import ./nanos { Length, Nanos }
import ./scenario { Scenario }

// The variance of one task's or handler's total under random sampling, in square nanoseconds.
pub type Variance {
  tick: Length,

  // The latest tick period that the account has been charged in, and its time in that period.
  period_start: Nanos,
  busy: Nanos,

  // The sum for the periods before that one.
  settled: i128,
}

fn Variance.new(tick: Length) -> Variance {
  Variance { tick, period_start: 0, busy: 0, settled: 0 }
}

// Gives the account the time between two readings of the clocks, which comes after any that it
// already has. The tick's clock reads the start of the period, which saves a division here.
fn Variance.add(edit self, start: Tally, end: Tally) {
  if start.tick != @period_start { @begin_period(start.tick) }
  if end.exact <= start.tick + @tick {
    @busy += end.exact - start.exact
    return
  }

  // The periods in between are full and so add nothing, however many there are.
  @busy += start.tick + @tick - start.exact
  @begin_period(end.tick)
  @busy = end.exact - end.tick
}

fn Variance.begin_period(edit self, start: Nanos) {
  @settled = @total()
  @period_start = start
  @busy = 0
}

fn Variance.total(self) -> i128 { @settled + i128(@busy) * (@tick - @busy) }

// Returns the standard deviation, rounded down.
pub fn Variance.spread(self) -> Nanos { square_root(@total()) }

// Rounds down. The library's square roots either stop at 64 bits or aren't proved.
fn square_root(square: i128) -> Nanos {
  require 0 <= square <= i128(nanos.longest) * nanos.longest

  var low: Nanos = 0, high: Int = nanos.longest + 1
  while high - low > 1 {
    middle = (low + high) / 2
    if i128(middle) * middle <= square { low = middle } else { high = middle }
  }

  low
}

pub type Variances { pub readonly tasks: List<Variance>, pub readonly handlers: List<Variance> }

pub fn Variances.new(scenario: Scenario) -> Variances {
  Variances {
    tasks: List.filled(scenario.tasks.size, Variance.new(scenario.tick)),
    handlers: List.filled(scenario.interrupts.size, Variance.new(scenario.tick)),
  }
}

pub fn Variances.charge(edit self, owner: Owner, start: Tally, end: Tally) {
  match owner {
    :idle => {}
    :user(task) | :system(task) => @tasks[task].add(start, end)
    :handler(interrupt) => @handlers[interrupt].add(start, end)
  }
}
