// Runs a scenario, and keeps every account of it.
import ./adjust { Adjusted, Sampled }
import ./clocks { Clocks, Tally }
import ./ledger { Ledger, TaskTally }
import ./load { ExactLoad, LoadAverages }
import ./machine { Machine, Owner }
import ./nanos { Length, Nanos }
import ./scenario { Scenario }
import ./spread { Variances }

// A task's user and system times at the latest reading, by each kind of sample.
pub data Reading { tick: Adjusted, random: Adjusted }

// What a reading found of one task.
pub data Snapshot { time: Nanos, task: Size, exact: Nanos, reading: Reading, load: LoadAverages }

pub type Accounts {
  pub readonly ledger: Ledger,
  pub readonly readings: List<Reading>,
  pub readonly interval: Length,  // between readings
  pub readonly load: LoadAverages,

  // Only the report shows this, so a history doesn't spend time on it.
  pub readonly exact_load: ExactLoad?,

  // These are only kept on request, since a busy run takes about a tenth longer with them.
  pub readonly variances: Variances?,

  // The tasks that have run since the latest reading. A reading leaves the others as they are.
  unread: List<Size>,
}
  claim @readings.size == @ledger.tasks.size
  claim every id in 0..@readings.size {
    @unread.has(id) or adds_up(@readings[id], exact_time(@ledger.tasks[id]))
  }

  // The variances have been given every charge that the ledger has.
  claim if @variances is some(variances) {
    variances.now == @ledger.total.exact and spread.has_period_start(@ledger.total, variances.tick)
  }

spec fn exact_time(task: TaskTally) -> Int { task.user.exact + task.system.exact }

pub spec fn adds_up(reading: Reading, exact: Int) -> Bool {
  reading.tick.user + reading.tick.system == exact
    and reading.random.user + reading.random.system == exact
}

spec fn Accounts.is_settled(self) -> Bool {
  @readings.size == @ledger.tasks.size
    and every id in 0..@readings.size { adds_up(@readings[id], exact_time(@ledger.tasks[id])) }
}

pub spec fn has_not_fallen(before: Reading, after: Reading) -> Bool {
  after.tick.user >= before.tick.user
    and after.tick.system >= before.tick.system
    and after.random.user >= before.random.user
    and after.random.system >= before.random.system
}

// Whether no snapshot so far is ahead of its task's reading.
spec fn are_snapshots_behind(readings: [Reading]) -> Bool {
  every publish(earlier, _) returned _ {
    earlier.task < readings.size and has_not_fallen(earlier.reading, readings[earlier.task])
  }
}

// Adjusted times depend on when they're read. This reads them at each multiple of `interval`, as
// top would, and at the end. `on_reading` gets each task that has run since the reading before.
pub fn run_and_watch<E>(
  scenario: Scenario,
  seed: Int,
  interval: Length,
  on_reading: fn(Snapshot) fails E,
  with_spreads: Bool = false,
  with_exact_load: Bool = false,
) -> Accounts uses nothing {
  claim if succeeds { result.is_settled() and result.now() == scenario.duration }
  claim if succeeds { result.load.is_up_to(scenario.duration) }

  // Each charge is for part of the span that the machine has just run, and goes to its owner.
  claim before Ledger.charge(ledger, owner, now) {
    last Machine.next_span returned some(span)
      and owner == span.owner
      and span.start <= ledger.total.exact < now.exact <= span.end
  }

  // The clocks have the scenario's tick and the given seed.
  claim before Clocks.new(tick, clock_seed) { tick == scenario.tick and clock_seed == seed }

  // Any variances have that tick too, and are charged as the ledger is.
  claim if succeeds {
    result.variances?.tick == if with_spreads { some(scenario.tick) } else { none }
  }

  claim before Variances.charge(_, owner, _, end) {
    last Machine.next_span returned some(span)
      and owner == span.owner
      and last Clocks.read returned reading
      and reading == end
  }

  // What's charged is what the clocks have just read.
  claim before Ledger.charge(_, _, now) { last Clocks.read returned reading and reading == now }

  // A span in which no task runs takes at most two charges, however long it is.
  claim before Ledger.charge(ledger, _, now) {
    last Machine.next_span returned some(span)
      and (span.owner is :user(_) | :system(_)
        or ledger.total.exact == span.start
        or now.exact == span.end)
  }

  // The load advances only as far as a charge has just gone, with the count from the same span.
  claim before LoadAverages.advance(_, now, runnable) {
    last Machine.next_span returned some(span)
      and runnable == span.runnable
      and last Ledger.charge(_, _, charged) returned _
      and now == charged.exact
  }

  // Any exact load gets each of the machine's spans once and whole, whatever the seed and interval.
  claim if succeeds {
    result.exact_load?.now == if with_exact_load { some(scenario.duration) } else { none }
  }

  claim before ExactLoad.advance(exact_load, now, runnable) {
    last Machine.next_span returned some(span)
      and exact_load.now == span.start
      and now == span.end
      and runnable == span.runnable
  }

  // A snapshot's times add up, and none is below the same task's in any earlier snapshot.
  claim before publish(snapshot, _) {
    adds_up(snapshot.reading, snapshot.exact) and every publish(earlier, _) returned _ {
      earlier.task != snapshot.task or has_not_fallen(earlier.reading, snapshot.reading)
    }
  }

  // Nor are the final readings, which the report shows.
  claim if succeeds { are_snapshots_behind(result.readings) }

  var accounts = Accounts.new(scenario, interval, with_spreads, with_exact_load)
  var clocks = Clocks.new(scenario.tick, seed)
  var processor = Machine.new(scenario), next_reading: Int = interval
  while processor.next_span() is some(span) {
    invariant accounts.now() == processor.now and processor.duration == scenario.duration
    invariant accounts.exact_load?.now == if with_exact_load { some(processor.now) } else { none }
    invariant clocks.tick == scenario.tick
      and accounts.variances?.tick == if with_spreads { some(scenario.tick) } else { none }
    invariant are_snapshots_behind(accounts.readings) and accounts.load.is_up_to(accounts.now())

    while accounts.now() < span.end {
      invariant span.start <= accounts.now() <= span.end
      invariant clocks.tick == scenario.tick
        and accounts.variances?.tick == if with_spreads { some(scenario.tick) } else { none }
      invariant span.owner.task() is not none
        or accounts.now() == span.start
        or accounts.now() == span.end
        or accounts.unread.is_empty()
      invariant are_snapshots_behind(accounts.readings) and accounts.load.is_up_to(accounts.now())

      // Readings that would find nothing new are skipped, so that an idle stretch costs nothing.
      needs_reading = span.owner.task() is not none or not accounts.unread.is_empty()
      if next_reading <= accounts.now() { next_reading = (accounts.now() + 1).round_up(interval) }
      end = if needs_reading { min(span.end, next_reading) } else { span.end }
      accounts.charge(span.owner, clocks.read(end))
      accounts.load.advance(end, span.runnable)
      if end == next_reading { accounts.take_reading(on_reading) }
    }

    if edit accounts.exact_load is some(exact_load) { exact_load.advance(span.end, span.runnable) }
  }

  accounts.take_reading(on_reading)
  accounts
}

pub fn run(
  scenario: Scenario,
  seed: Int,
  interval: Length,
  with_spreads: Bool = false,
) -> Accounts {
  claim result.is_settled() and result.now() == scenario.duration
  claim result.exact_load?.now == scenario.duration

  run_and_watch(scenario, seed, interval, _ => {}, with_spreads, with_exact_load: true)
}

fn Accounts.new(
  scenario: Scenario,
  interval: Length,
  with_spreads: Bool,
  with_exact_load: Bool,
) -> Accounts {
  Accounts {
    ledger: Ledger.new(scenario.tasks.size, scenario.interrupts.size),
    readings: List.filled(scenario.tasks.size, Reading {
      tick: Adjusted.new(),
      random: Adjusted.new(),
    }),
    interval,
    load: LoadAverages.new(),
    exact_load: if with_exact_load { ExactLoad.new() } else { none },
    variances: if with_spreads { Variances.new(scenario) } else { none },
    unread: [],
  }
}

pub fn Accounts.now(self) -> Nanos { @ledger.total.exact }

fn Accounts.charge(edit self, owner: Owner, now: Tally) {
  proved require now.exact > @ledger.total.exact
  proved require if @variances is some(variances) { spread.has_period_start(now, variances.tick) }

  claim @readings == old @readings and @ledger.total == now
  claim if owner.task() is none { @unread == old @unread }
  claim @variances?.tick == (old @variances)?.tick

  if owner.task() is some(id) and @readings[id].is_current(@ledger.tasks[id]) { @unread.push(id) }
  if edit @variances is some(variances) { variances.charge(owner, @ledger.total, now) }
  @ledger.charge(owner, now)
}

fn Accounts.take_reading<E>(edit self, on_reading: fn(Snapshot) fails E) {
  claim @is_settled() and @ledger == old @ledger and @load == old @load
  claim identical(@variances, old @variances)
  claim if succeeds { @unread.is_empty() }
  claim every id in 0..@readings.size { has_not_fallen((old @readings)[id], @readings[id]) }

  claim before publish(snapshot, _) {
    adds_up(snapshot.reading, snapshot.exact)
      and snapshot.task < (old @readings).size
      and has_not_fallen((old @readings)[snapshot.task], snapshot.reading)
      and every publish(earlier, _) returned _ {
        earlier.task != snapshot.task or earlier.reading == snapshot.reading
      }
  }

  // No reading changes without a snapshot.
  claim if succeeds {
    every id in 0..@readings.size {
      @readings[id] == (old @readings)[id]
        or any publish(snapshot, _) returned _ { snapshot.task == id }
    }
  }

  // Each snapshot has the present time, its task's exact time, and the reading that's kept for it.
  claim every publish(snapshot, _) returned _ {
    snapshot.time == @ledger.total.exact
      and snapshot.task < @readings.size
      and snapshot.exact == exact_time(@ledger.tasks[snapshot.task])
      and snapshot.reading == @readings[snapshot.task]
      and snapshot.load == @load
  }

  @unread.sort()
  for done, id in @unread {
    invariant every other in 0..@readings.size {
      has_not_fallen((old @readings)[other], @readings[other])
    }

    invariant every other in 0..@readings.size {
      if @unread[..done].has(other) {
        adds_up(@readings[other], exact_time(@ledger.tasks[other]))
      } else {
        @readings[other] == (old @readings)[other]
      }
    }

    @readings[id].update(@ledger.tasks[id])
  }

  for done, task in @unread {
    invariant every id in @unread[..done] {
      any publish(snapshot, _) returned _ { snapshot.task == id }
    }

    exact = @ledger.tasks[task].total().exact
    snapshot = Snapshot {
      time: @ledger.total.exact,
      task,
      exact,
      reading: @readings[task],
      load: @load,
    }

    publish(snapshot, on_reading)
  }

  @unread.clear()
}

// A claim can't name a callback, so every call of `on_reading` has to go through here.
fn publish<E>(snapshot: Snapshot, on_reading: fn(Snapshot) fails E) { on_reading(snapshot) }

fn Reading.is_current(self, task: TaskTally) -> Bool {
  @tick.total() == task.user.exact + task.system.exact
}

fn Reading.update(edit self, task: TaskTally) {
  claim has_not_fallen(old self, self) and adds_up(self, exact_time(task))

  TaskTally { user, system } = task
  exact = user.exact + system.exact
  @tick.update(Sampled { user: u64(user.tick), system: u64(system.tick) }, exact)
  @random.update(Sampled { user: u64(user.random), system: u64(system.random) }, exact)
}
