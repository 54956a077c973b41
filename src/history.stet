// Every reading as a line of tab-separated values, for plotting. A name can't contain a tab.
import ./accounting { Reading, Snapshot }
import ./scenario { Scenario }

pub const heading =
  "time\ttask\texact\ttick_user\ttick_system\trandom_user\trandom_system\tload1\tload5\tload15\n"

pub fn line(scenario: Scenario, snapshot: Snapshot) -> Text {
  Reading { tick, random } = snapshot.reading
  times = "{snapshot.exact}\t{tick.user}\t{tick.system}\t{random.user}\t{random.system}"
  loads = snapshot.load.figures().join("\t")
  "{snapshot.time}\t{scenario.tasks[snapshot.task].name}\t{times}\t{loads}\n"
}
