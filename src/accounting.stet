// Runs a scenario, and keeps every account of it.
import ./adjust { Adjusted, Sampled }
import ./clocks { Clocks, Tally }
import ./ledger { Ledger, TaskTally }
import ./machine { Machine, Owner, Span }
import ./nanos { Length, Nanos }
import ./sampled_load { SampledLoad }
import ./scenario { Scenario }
import ./spread

// A task's user and system times at the latest reading, by each kind of sample.
pub data Reading { tick: Adjusted, random: Adjusted }

// What a reading found of one task.
pub data Snapshot { time: Nanos, task: Size, exact: Nanos, reading: Reading, load: SampledLoad }

// What every run keeps, whether it's for a report or a history.
pub type Books {
  pub readonly ledger: Ledger,
  pub readonly readings: List<Reading>,
  pub readonly interval: Length,  // between readings
  pub readonly load: SampledLoad,
  pub readonly clocks: Clocks,
  next_reading: Int,

  // The tasks that have run since the latest reading. A reading leaves the others as they are.
  unread: List<Size>,
}
  claim @readings.size == @ledger.tasks.size
  claim every id in 0..@readings.size {
    @unread.has(id) or adds_up(@readings[id], exact_time(@ledger.tasks[id]))
  }

  claim @load.is_up_to(@ledger.total.exact) and spread.has_period_start(@ledger.total, @clocks.tick)

spec fn exact_time(task: TaskTally) -> Int { task.user.exact + task.system.exact }

pub spec fn adds_up(reading: Reading, exact: Int) -> Bool {
  reading.tick.user + reading.tick.system == exact
    and reading.random.user + reading.random.system == exact
}

pub spec fn Books.is_settled(self) -> Bool {
  @readings.size == @ledger.tasks.size
    and every id in 0..@readings.size { adds_up(@readings[id], exact_time(@ledger.tasks[id])) }
}

spec fn has_not_fallen(before: Reading, after: Reading) -> Bool {
  after.tick.user >= before.tick.user
    and after.tick.system >= before.tick.system
    and after.random.user >= before.random.user
    and after.random.system >= before.random.system
}

// Whether no snapshot so far is ahead of its task's reading.
pub spec fn are_snapshots_behind(readings: [Reading]) -> Bool {
  every publish(earlier, _) returned _ {
    earlier.task < readings.size and has_not_fallen(earlier.reading, readings[earlier.task])
  }
}

// Runs a scenario to its end. `on_reading` gets each task that has run since the reading before.
pub fn run_and_watch<E>(
  scenario: Scenario,
  seed: Int,
  interval: Length,
  on_reading: fn(Snapshot) fails E,
) -> Books uses nothing {
  claim if succeeds { result.is_settled() and result.now() == scenario.duration }
  claim before Books.new(given, given_seed, _) { given == scenario and given_seed == seed }
  claim before Books.record(_, span, _) {
    last Machine.next_span returned some(ran) and ran == span
  }

  // A snapshot's times add up, and none is below the same task's in any earlier snapshot.
  claim before publish(snapshot, _) {
    adds_up(snapshot.reading, snapshot.exact) and every publish(earlier, _) returned _ {
      earlier.task != snapshot.task or has_not_fallen(earlier.reading, snapshot.reading)
    }
  }

  // Nor are the final readings.
  claim if succeeds { are_snapshots_behind(result.readings) }

  var books = Books.new(scenario, seed, interval), processor = Machine.new(scenario)
  while processor.next_span() is some(span) {
    invariant books.now() == processor.now and processor.duration == scenario.duration
    invariant are_snapshots_behind(books.readings)

    books.record(span, on_reading)
  }

  books.take_reading(on_reading)
  books
}

pub fn Books.new(scenario: Scenario, seed: Int, interval: Length) -> Books {
  // The clocks have the scenario's tick and the given seed.
  claim before Clocks.new(tick, clock_seed) { tick == scenario.tick and clock_seed == seed }

  Books {
    ledger: Ledger.new(scenario.tasks.size, scenario.interrupts.size),
    readings: List.filled(scenario.tasks.size, Reading {
      tick: Adjusted.new(),
      random: Adjusted.new(),
    }),
    interval,
    load: SampledLoad.new(),
    clocks: Clocks.new(scenario.tick, seed),
    next_reading: interval,
    unread: [],
  }
}

pub fn Books.now(self) -> Nanos { @ledger.total.exact }

// Charges for the machine's next span. Adjusted times depend on when they're read, so this reads
// them at each multiple of the interval, as top would. The end of the run needs a reading too.
pub inline fn Books.record<E>(edit self, span: Span, on_reading: fn(Snapshot) fails E) {
  proved require @now() == span.start <= span.end

  claim if succeeds { @now() == span.end }
  claim @clocks.tick == old @clocks.tick

  // Each charge is what the clocks have just read, is for part of the span, and goes to its owner.
  claim before Ledger.charge(ledger, owner, now) {
    owner == span.owner
      and span.start <= ledger.total.exact < now.exact <= span.end
      and last Clocks.read returned reading
      and reading == now
  }

  // A span in which no task runs takes at most two charges, however long it is.
  claim before Ledger.charge(ledger, _, now) {
    span.owner is :user(_) | :system(_) or ledger.total.exact == span.start or now.exact == span.end
  }

  // The load advances only as far as a charge has just gone, with the span's count.
  claim before SampledLoad.advance(_, now, runnable) {
    runnable == span.runnable
      and last Ledger.charge(_, _, charged) returned _
      and now == charged.exact
  }

  while @now() < span.end {
    invariant span.start <= @now() <= span.end
    invariant span.owner.task() is not none
      or @now() == span.start
      or @now() == span.end
      or @unread.is_empty()

    // Readings that would find nothing new are skipped, so that an idle stretch costs nothing.
    needs_reading = span.owner.task() is not none or not @unread.is_empty()
    if @next_reading <= @now() { @next_reading = (@now() + 1).round_up(@interval) }
    end = if needs_reading { min(span.end, @next_reading) } else { span.end }
    @charge(span, end)
    if end == @next_reading { @take_reading(on_reading) }
  }
}

// Charges for the part of the span up to `end`.
inline fn Books.charge(edit self, span: Span, end: Nanos) {
  proved require end > @ledger.total.exact

  claim @readings == old @readings and @ledger.total.exact == end
  claim if span.owner.task() is none { @unread == old @unread }

  if span.owner.task() is some(id) and @readings[id].is_current(@ledger.tasks[id]) {
    @unread.push(id)
  }

  @ledger.charge(span.owner, @clocks.read(end))
  @load.advance(end, span.runnable)
}

// Brings the adjusted times up to date, and passes on those of each task that has run.
pub fn Books.take_reading<E>(edit self, on_reading: fn(Snapshot) fails E) {
  claim @is_settled() and @ledger == old @ledger and @load == old @load
  claim if succeeds { @unread.is_empty() }
  claim every id in 0..@readings.size { has_not_fallen((old @readings)[id], @readings[id]) }

  claim before publish(snapshot, _) {
    adds_up(snapshot.reading, snapshot.exact)
      and snapshot.task < (old @readings).size
      and has_not_fallen((old @readings)[snapshot.task], snapshot.reading)
      and every publish(earlier, _) returned _ {
        earlier.task != snapshot.task or earlier.reading == snapshot.reading
      }
  }

  // No reading changes without a snapshot.
  claim if succeeds {
    every id in 0..@readings.size {
      @readings[id] == (old @readings)[id]
        or any publish(snapshot, _) returned _ { snapshot.task == id }
    }
  }

  // Each snapshot has the present time, its task's exact time, and the reading that's kept for it.
  claim every publish(snapshot, _) returned _ {
    snapshot.time == @ledger.total.exact
      and snapshot.task < @readings.size
      and snapshot.exact == exact_time(@ledger.tasks[snapshot.task])
      and snapshot.reading == @readings[snapshot.task]
      and snapshot.load == @load
  }

  @unread.sort()
  for done, id in @unread {
    invariant every other in 0..@readings.size {
      has_not_fallen((old @readings)[other], @readings[other])
    }

    invariant every other in 0..@readings.size {
      if @unread[..done].has(other) {
        adds_up(@readings[other], exact_time(@ledger.tasks[other]))
      } else {
        @readings[other] == (old @readings)[other]
      }
    }

    @readings[id].update(@ledger.tasks[id])
  }

  for done, task in @unread {
    invariant every id in @unread[..done] {
      any publish(snapshot, _) returned _ { snapshot.task == id }
    }

    exact = @ledger.tasks[task].total().exact
    snapshot = Snapshot {
      time: @ledger.total.exact,
      task,
      exact,
      reading: @readings[task],
      load: @load,
    }

    publish(snapshot, on_reading)
  }

  @unread.clear()
}

// A claim can't name a callback, so every call of `on_reading` has to go through here.
fn publish<E>(snapshot: Snapshot, on_reading: fn(Snapshot) fails E) { on_reading(snapshot) }

fn Reading.is_current(self, task: TaskTally) -> Bool {
  @tick.total() == task.user.exact + task.system.exact
}

fn Reading.update(edit self, task: TaskTally) {
  claim has_not_fallen(old self, self) and adds_up(self, exact_time(task))

  TaskTally { user, system } = task
  exact = user.exact + system.exact
  @tick.update(Sampled { user: u64(user.tick), system: u64(system.tick) }, exact)
  @random.update(Sampled { user: u64(user.random), system: u64(system.random) }, exact)
}
