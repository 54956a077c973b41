// Checks that several files of tests share. What they compare against is in model.tests.

// Returns a whole history, given its rows with spaces in place of tabs.
pub fn history_of(rows: [Str]) -> Text {
  var text = "time task exact tick_user tick_system random_user random_system load1 load5 load15\n"
  for row in rows { text.add("{row}\n") }
  text.replace(" ", "\t")
}

// Whether there are three figures, and each is its average rounded to two places.
pub fn shows(figures: [Text], averages: [F64; 3]) -> Bool {
  if figures.size != 3 { return false }
  for i, figure in figures {
    shown = figure.to_float() else return false
    if (shown - averages[i]).abs() > 0.005_001 { return false }
  }

  true
}

// Follows a run's readings in order, and remembers each task's user and system times by each clock.
pub data LatestTimes { by_task: Map<Size, [(Int, Int); 2]> = Map() }

pub fn LatestTimes.expect_to_add_up_and_not_fall(
  edit self,
  task: Size,
  exact: Int,
  tick: (Int, Int),
  random: (Int, Int),
) {
  edit latest = @by_task.get_or_insert(task, [(0, 0), (0, 0)])
  for clock, (user, system) in [tick, random] {
    expect user + system == exact
    expect user >= latest[clock].0 and system >= latest[clock].1
  }

  latest = [tick, random]
}
