// How far chance alone moves a sampled total. An account that has x of a tick period T is charged
// T by the random clock with probability x / T, so that period adds x * (T - x) to its variance.
import ./clocks { Tally }
import ./machine { Owner }
import ./nanos { Length, Nanos }
import ./scenario { Scenario }

part proofs/spread

// A stretch of time that an account was charged for.
pub data Piece { start: Nanos, end: Nanos }

// The variance of one task's or handler's total under random sampling, in square nanoseconds.
pub type Variance {
  pub readonly tick: Length,
  pub readonly pieces: ProofOnly<List<Piece>>,

  // The latest tick period that the account has been charged in, and its time in that period.
  period_start: Nanos,
  busy: Nanos,

  // The sum for the periods before that one.
  settled: i128,
}
  claim @period_start % @tick == 0
  claim @period_start + @busy <= @charged_until() <= @period_start + @tick
  claim every piece in @pieces { piece.end <= @charged_until() }
  claim @busy == time_between(@pieces, @period_start, @period_start + @tick)
  claim @settled == variance_before(@pieces, @tick, @period_start)

spec fn Variance.charged_until(self) -> Int { @pieces.last()?.end else 0 }

spec fn time_between(pieces: [Piece], from: Int, to: Int) -> Int {
  pieces.sum(piece => max(min(piece.end, to) - max(piece.start, from), 0))
}

// The definition, for the tick periods before `until`. It sees only the time in each period.
spec fn variance_before(pieces: [Piece], tick: Length, until: Int) -> Int {
  decreases until

  if until < tick { return 0 }
  time = time_between(pieces, until - tick, until)
  variance_before(pieces, tick, until - tick) + time * (tick - time)
}

// Whether the tick's clock reads the start of the period, as it always does.
pub spec fn has_period_start(reading: Tally, tick: Length) -> Bool {
  reading.tick % tick == 0 and reading.tick <= reading.exact < reading.tick + tick
}

fn Variance.new(tick: Length) -> Variance {
  Variance { tick, pieces: proof_only([]), period_start: 0, busy: 0, settled: 0 }
}

// Gives the account the time between two readings. Taking their periods from the tick's clock
// saves two divisions.
fn Variance.add(edit self, start: Tally, end: Tally) {
  proved require @charged_until() <= start.exact < end.exact
  proved require has_period_start(start, @tick) and has_period_start(end, @tick)

  claim @tick == old @tick
  claim @pieces == old @pieces + [Piece { start: start.exact, end: end.exact }]

  spec piece = Piece { start: start.exact, end: end.exact }
  proof earlier_periods_are_unchanged(@pieces, piece, @tick, start.tick)
  if start.tick != @period_start {
    proof empty_periods_add_nothing(@pieces, @tick, @period_start + @tick, start.tick)
    @settled += period_variance(@busy, @tick)
    @period_start = start.tick
    @busy = 0
  }

  period_end = start.tick + @tick
  if end.exact <= period_end {
    @busy += end.exact - start.exact
  } else {
    // The periods in between are full and so add nothing, however many there are.
    prove time_between(@pieces + [piece], start.tick, period_end)
      == @busy + period_end - start.exact
    prove variance_before(@pieces + [piece], @tick, period_end)
      == @settled + period_variance(@busy + period_end - start.exact, @tick)
    proof full_periods_add_nothing(@pieces, piece, @tick, period_end, end.tick)
    @settled += period_variance(@busy + period_end - start.exact, @tick)
    @period_start = end.tick
    @busy = end.exact - end.tick
  }

  @pieces = proof_only(@pieces + [piece])
}

fn period_variance(busy: Nanos, tick: Length) -> i128 { i128(busy) * (tick - busy) }

// Returns the standard deviation, rounded down.
pub fn Variance.spread(self) -> Nanos {
  // The sum is over all the periods that a run can have, so a last, partial one counts in full.
  claim {
    variance = variance_before(@pieces, @tick, (nanos.longest / @tick + 1) * @tick)
    result * result <= variance < (result + 1) * (result + 1)
  }

  proof empty_periods_add_nothing(
    @pieces,
    @tick,
    @period_start + @tick,
    (nanos.longest / @tick + 1) * @tick,
  )
  square_root(@settled + period_variance(@busy, @tick))
}

// Rounds down. The library's square roots either stop at 64 bits or aren't proved.
fn square_root(square: i128) -> Nanos {
  require 0 <= square <= i128(nanos.longest) * nanos.longest

  claim result * result <= square < (result + 1) * (result + 1)

  var low: Nanos = 0, high: Int = nanos.longest + 1
  while high - low > 1 {
    // The root is always between the two.
    invariant low * low <= square < high * high

    middle = (low + high) / 2
    if i128(middle) * middle <= square { low = middle } else { high = middle }
  }

  low
}

pub type Variances {
  pub readonly tasks: List<Variance>,
  pub readonly handlers: List<Variance>,
  pub readonly tick: ProofOnly<Length>,
  pub readonly now: ProofOnly<Nanos>,
}
  claim every task in @tasks { task.tick == @tick and task.charged_until() <= @now }
  claim every handler in @handlers { handler.tick == @tick and handler.charged_until() <= @now }

pub fn Variances.new(scenario: Scenario) -> Variances {
  claim result.tick == scenario.tick and result.now == 0
  claim result.tasks.size == scenario.tasks.size
    and result.handlers.size == scenario.interrupts.size
  claim every account in result.tasks + result.handlers { account.pieces.size == 0 }

  Variances {
    tasks: List.filled(scenario.tasks.size, Variance.new(scenario.tick)),
    handlers: List.filled(scenario.interrupts.size, Variance.new(scenario.tick)),
    tick: proof_only(scenario.tick),
    now: proof_only(0),
  }
}

pub fn Variances.charge(edit self, owner: Owner, start: Tally, end: Tally) {
  proved require @now == start.exact < end.exact
  proved require has_period_start(start, @tick) and has_period_start(end, @tick)

  claim @tick == old @tick and @now == end.exact
  claim @tasks.size == (old @tasks).size and @handlers.size == (old @handlers).size

  // The owner gets the piece, and nobody else does. A task's user and kernel time go together.
  spec piece = Piece { start: start.exact, end: end.exact }
  claim every id, task in old @tasks {
    @tasks[id].pieces
      == if owner == :user(id) or owner == :system(id) {
        task.pieces + [piece]
      } else {
        task.pieces
      }
  }

  claim every id, handler in old @handlers {
    @handlers[id].pieces
      == if owner == :handler(id) { handler.pieces + [piece] } else { handler.pieces }
  }

  match owner {
    :idle => {}
    :user(task) | :system(task) => @tasks[task].add(start, end)
    :handler(interrupt) => @handlers[interrupt].add(start, end)
  }

  @now = proof_only(end.exact)
}
