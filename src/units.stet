// Turns a run's readings into whole units, which still add up and never run backward.
//
// No way of rounding each reading by itself can do both. User and system times of 0.6 units each
// have one whole unit between them, and either might be the next to reach 1. So, like the adjusted
// times themselves, each reading starts from the one that was shown before.
import ./accounting { Reading, Snapshot }
import ./adjust { Adjusted }
import ./nanos { Length }

// A task's latest times by one clock, in nanoseconds and in whole units.
data Meter { precise: Adjusted, shown: Adjusted }
data TaskMeters { tick: Meter, random: Meter }

pub type Meters { unit: Length, tasks: List<TaskMeters> }

pub fn Meters.new(task_count: Size, unit: Length) -> Meters {
  zero = Meter { precise: Adjusted.new(), shown: Adjusted.new() }
  Meters { unit, tasks: List.filled(task_count, TaskMeters { tick: zero, random: zero }) }
}

// Returns the snapshot with its times as counts of the unit. Pass it a run's snapshots in order.
pub fn Meters.convert(edit self, snapshot: Snapshot) -> Snapshot uses nothing {
  edit task = @tasks[snapshot.task]
  task.tick.update(snapshot.reading.tick, @unit)
  task.random.update(snapshot.reading.random, @unit)
  Snapshot {
    ..snapshot,
    time: snapshot.time / @unit,
    exact: snapshot.exact / @unit,
    reading: Reading { tick: task.tick.shown, random: task.random.shown },
  }
}

fn Meter.update(edit self, precise: Adjusted, unit: Length) {
  require precise.user >= @precise.user and precise.system >= @precise.system

  @precise = precise
  @shown.grow_to(precise.total() / unit, precise.system / unit)
}
