// Every reading as a line of tab-separated values, for plotting. A name can't contain a tab.
import ./accounting { Reading, Snapshot }
import ./scenario { Scenario }

part proofs/history

pub const heading =
  "time\ttask\texact\ttick_user\ttick_system\trandom_user\trandom_system\tload1\tload5\tload15\n"

pub fn line(scenario: Scenario, snapshot: Snapshot) -> Text uses nothing {
  // Split at its tabs, the line has each of the snapshot's times under its heading.
  claim if not scenario.tasks[snapshot.task].name.has('\t') {
    columns = result.bytes.parts('\t')
    columns.size >= 7
      and columns[0] == signed_decimal(snapshot.time)
      and columns[1] == scenario.tasks[snapshot.task].name.bytes
      and columns[2] == signed_decimal(snapshot.exact)
      and columns[3] == signed_decimal(snapshot.reading.tick.user)
      and columns[4] == signed_decimal(snapshot.reading.tick.system)
      and columns[5] == signed_decimal(snapshot.reading.random.user)
      and columns[6] == signed_decimal(snapshot.reading.random.system)
  }

  Reading { tick, random } = snapshot.reading
  times = "{snapshot.exact}\t{tick.user}\t{tick.system}\t{random.user}\t{random.system}"
  loads = snapshot.load.figures().join("\t")
  name = scenario.tasks[snapshot.task].name
  spec numbers = [snapshot.exact, tick.user, tick.system, random.user, random.system]
  proof splits_into_columns(snapshot.time, name.bytes, numbers, loads.bytes + ['\n'])
  "{snapshot.time}\t{name}\t{times}\t{loads}\n"
}
