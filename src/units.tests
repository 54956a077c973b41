import ./accounting
import ./adjust { Sampled }
import ./helpers { LatestTimes }
import ./model
import ./nanos

// Returns what one clock shows for each of these pairs of user and system times, in turn.
fn shown_for(readings: [(Int, Int)], unit: Length) -> List<(Int, Int)> {
  var meter = Meter.new()
  var shown = List<(Int, Int)>()
  for (user, system) in readings {
    var precise = Adjusted.new()
    precise.update(Sampled { user: u64(user), system: u64(system) }, user + system)
    meter.update(precise, unit)
    shown.push((meter.shown.user, meter.shown.system))
  }

  shown
}

test "times are rounded down, and a unit that their remainders make up is user time" {
  expect shown_for([(0, 9), (14, 25), (15, 25)], 10) == [(0, 0), (1, 2), (2, 2)]
}

test "a unit that has been shown isn't taken back, and the other time waits for the next" {
  expect shown_for([(6, 6), (6, 10), (6, 13), (10, 20)], 10) == [(1, 0), (1, 0), (1, 0), (1, 2)]
}

test "a time of zero stays 0" {
  expect shown_for([(0, 9), (0, 19), (0, 20)], 10) == [(0, 0), (0, 1), (0, 2)]
  expect shown_for([(9, 0), (19, 0), (20, 0)], 10) == [(0, 0), (1, 0), (2, 0)]
}

test "the largest times, in the smallest and the largest unit" {
  half = nanos.longest / 2
  readings = [(half, half - 1), (half, half)]
  expect shown_for(readings, 1) == [(half, half - 1), (half, half)]
  expect shown_for(readings, nanos.longest) == [(0, 0), (1, 0)]
}

fn expect_near(shown: Int, precise: Int, unit: Int) {
  expect (shown - precise / unit).abs() <= 1
  if precise == 0 { expect shown == 0 }
}

test "in any unit, each task's times stay near the run's, add up and never fall" {
  seed = each(0..300)
  unit = each(1, 2, 3, 7, 20)
  scenario = model.small_scenario(seed)
  var meters = Meters.new(scenario.tasks.size, unit)
  var times = LatestTimes {}
  _ = accounting.run_and_watch(scenario, seed, 1 + seed % 7, snapshot => {
    converted = meters.convert(snapshot)
    expect converted.time == snapshot.time / unit and converted.exact == snapshot.exact / unit
    expect converted.task == snapshot.task and converted.load == snapshot.load

    Row { task, exact, tick, random, .. } = converted
    times.expect_to_add_up_and_not_fall(
      task,
      exact,
      (tick.user, tick.system),
      (random.user, random.system),
    )
    for (precise, shown) in [(snapshot.reading.tick, tick), (snapshot.reading.random, random)] {
      expect_near(shown.user, precise.user, unit)
      expect_near(shown.system, precise.system, unit)
      if precise.user % unit == 0 and precise.system % unit == 0 {
        expect shown.user * unit == precise.user and shown.system * unit == precise.system
      }
    }
  })
}
