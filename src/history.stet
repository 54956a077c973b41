// Every reading as a line of tab-separated values, for plotting. A name can't contain a tab.
import ./accounting { Snapshot }
import ./adjust { Adjusted, Split }
import ./nanos { Count }
import ./sampled_load { SampledLoad }
import ./scenario { Scenario }

part proofs/history

pub const heading =
  "time\ttask\texact\ttick_user\ttick_system\trandom_user\trandom_system\tload1\tload5\tload15\n"

// What a line shows of a snapshot. Its times are all counts of the history's unit.
pub data Row {
  time: Count,
  task: Size,
  exact: Count,
  tick: Split,
  random: Split,
  load: SampledLoad,
}

pub fn Row.in_nanoseconds(snapshot: Snapshot) -> Row {
  claim result.time == snapshot.time and result.exact == snapshot.exact
  claim result.task == snapshot.task and result.load == snapshot.load
  claim has_times_of(result.tick, snapshot.reading.tick)
  claim has_times_of(result.random, snapshot.reading.random)

  Snapshot { time, task, exact, reading, load } = snapshot
  Row { time, task, exact, tick: reading.tick.split(), random: reading.random.split(), load }
}

spec fn has_times_of(split: Split, adjusted: Adjusted) -> Bool {
  split.user == adjusted.user and split.system == adjusted.system
}

pub fn line(scenario: Scenario, row: Row) -> Text uses nothing {
  // Split at its tabs, the line has each of the row's times under its heading.
  claim if not scenario.tasks[row.task].name.has('\t') {
    columns = result.bytes.parts('\t')
    columns.size >= 7
      and columns[0] == signed_decimal(row.time)
      and columns[1] == scenario.tasks[row.task].name.bytes
      and columns[2] == signed_decimal(row.exact)
      and columns[3] == signed_decimal(row.tick.user)
      and columns[4] == signed_decimal(row.tick.system)
      and columns[5] == signed_decimal(row.random.user)
      and columns[6] == signed_decimal(row.random.system)
  }

  Row { tick, random, .. } = row
  times = "{row.exact}\t{tick.user}\t{tick.system}\t{random.user}\t{random.system}"
  loads = row.load.figures().join("\t")
  name = scenario.tasks[row.task].name
  spec numbers = [row.exact, tick.user, tick.system, random.user, random.system]
  proof splits_into_columns(row.time, name.bytes, numbers, loads.bytes + ['\n'])
  "{row.time}\t{name}\t{times}\t{loads}\n"
}
