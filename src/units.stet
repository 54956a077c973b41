// Turns a run's readings into whole units, which still add up and never run backward.
//
// No way of rounding each reading by itself can do both. User and system times of 0.6 units each
// have one whole unit between them, and either might be the next to reach 1. So, like the adjusted
// times themselves, each reading starts from the one that was shown before.
import ./accounting { Snapshot }
import ./adjust { Adjusted, Split }
import ./history { Row }
import ./nanos { Length }

// A task's latest times by one clock, in nanoseconds and in whole units.
data Meter { precise: Adjusted, shown: Split }
data TaskMeters { tick: Meter, random: Meter }

pub type Meters { unit: Length, tasks: List<TaskMeters> }
  claim every task in @tasks {
    is_within_ceiling(task.tick, @unit) and is_within_ceiling(task.random, @unit)
  }

// Neither time is shown above its figure rounded up. So if both figures go on to be whole units,
// they can be shown as they are, with nothing to take back.
spec fn is_within_ceiling(meter: Meter, unit: Length) -> Bool {
  meter.shown.user <= meter.precise.user.ceil_div(unit)
    and meter.shown.system <= meter.precise.system.ceil_div(unit)
}

spec fn is_near(shown: Int, precise: Int, unit: Length) -> Bool {
  shown >= 0 and (shown - precise / unit).abs() <= 1 and if precise == 0 { shown == 0 }
}

// Whether `shown` is a fair way to give one clock's times in whole units.
spec fn stands_for(shown: Split, precise: Adjusted, unit: Length) -> Bool {
  shown.user + shown.system == (precise.user + precise.system) / unit
    and is_near(shown.user, precise.user, unit)
    and is_near(shown.system, precise.system, unit)
    and if precise.user % unit == 0 and precise.system % unit == 0 {
      shown.user == precise.user / unit and shown.system == precise.system / unit
    }
}

// The times that `convert` last returned for a task, by the tick and by random samples.
spec fn Meters.shown(self, task: Size) -> (Split, Split) {
  (@tasks[task].tick.shown, @tasks[task].random.shown)
}

spec fn has_not_fallen(before: Split, after: Split) -> Bool {
  after.user >= before.user and after.system >= before.system
}

fn Meter.new() -> Meter {
  Meter { precise: Adjusted.new(), shown: Split { user: 0, system: 0 } }
}

pub fn Meters.new(task_count: Size, unit: Length) -> Meters {
  claim result.unit == unit

  Meters {
    unit,
    tasks: List.filled(task_count, TaskMeters { tick: Meter.new(), random: Meter.new() }),
  }
}

// Returns the snapshot's row, in whole units. Pass it a run's snapshots in order.
pub fn Meters.convert(edit self, snapshot: Snapshot) -> Row uses nothing {
  claim @unit == old @unit
  claim result.task == snapshot.task and result.load == snapshot.load
  claim result.time == snapshot.time / @unit and result.exact == snapshot.exact / @unit
  claim stands_for(result.tick, snapshot.reading.tick, @unit)
  claim stands_for(result.random, snapshot.reading.random, @unit)
  claim if @unit == 1 { result == Row.in_nanoseconds(snapshot) }

  // The times still add up, and none is below what was last returned for the same task.
  claim if accounting.adds_up(snapshot.reading, snapshot.exact) {
    result.tick.user + result.tick.system == result.exact
      and result.random.user + result.random.system == result.exact
  }

  claim has_not_fallen((old self).shown(snapshot.task).0, result.tick)
  claim has_not_fallen((old self).shown(snapshot.task).1, result.random)
  claim @tasks.size == (old @tasks).size and every id in 0..@tasks.size {
    @shown(id)
      == if id == snapshot.task { (result.tick, result.random) } else { (old self).shown(id) }
  }

  edit task = @tasks[snapshot.task]
  task.tick.update(snapshot.reading.tick, @unit)
  task.random.update(snapshot.reading.random, @unit)
  Row {
    time: snapshot.time / @unit,
    task: snapshot.task,
    exact: snapshot.exact / @unit,
    tick: task.tick.shown,
    random: task.random.shown,
    load: snapshot.load,
  }
}

fn Meter.update(edit self, precise: Adjusted, unit: Length) {
  require precise.user >= @precise.user and precise.system >= @precise.system
  proved require is_within_ceiling(self, unit)

  claim is_within_ceiling(self, unit) and stands_for(@shown, precise, unit)
  claim has_not_fallen(old @shown, @shown)

  @precise = precise
  @shown = @shown.grown_to(precise.total() / unit, precise.system / unit)
}
