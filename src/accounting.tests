import ./clocks { Tally }
import ./helpers { LatestTimes, shows }
import ./model
import ./nanos
import ./ranking { Rule, Threshold }
import ./scenario as scenario_file
import ./summary

// Returns the books that a report would show.
fn run(scenario: Scenario, seed: Int, interval: Length) -> Books {
  summary.of(scenario, seed, interval, Rule { threshold: Threshold { time: 0 } }).books
}

test "every account matches the model" {
  seed = each(0..300)
  scenario = model.small_scenario(seed)
  instants = model.timeline(scenario)
  ledger = run(scenario, seed, 7).ledger

  expect ledger.total.exact == scenario.duration
  expect ledger.idle == model.tally(instants, :idle, scenario.tick, seed)
  for id, task in ledger.tasks {
    expect task.user == model.tally(instants, :user(id), scenario.tick, seed)
    expect task.system == model.tally(instants, :system(id), scenario.tick, seed)
  }

  for id, handler in ledger.handlers {
    expect handler == model.tally(instants, :handler(id), scenario.tick, seed)
  }
}

test "adjusted times match a model that reads every task at every interval" {
  seed = each(0..300)
  scenario = model.small_scenario(seed)
  interval = 1 + seed % 20
  readings = model.readings(scenario, seed, interval)

  for id, reading in run(scenario, seed, interval).readings {
    expected = readings.last_where(other => other.task == id) else panic("each is read at the end")
    expect (reading.tick.user, reading.tick.system) == expected.tick
    expect (reading.random.user, reading.random.system) == expected.random
  }
}

test "from one reading to the next, times never fall and always add up" {
  seed = each(0..300)
  scenario = model.small_scenario(seed)
  instants = model.timeline(scenario)
  var latest = scenario.tasks.map(_ => Reading { tick: Adjusted.new(), random: Adjusted.new() })
  var position = (0, 0), times = LatestTimes {}
  books = run_and_watch(scenario, seed, 1 + seed % 20, snapshot => {
    expect (Int(snapshot.time), Int(snapshot.task)) > position
    position = (snapshot.time, snapshot.task)

    exact = instants[..snapshot.time].count(instant => instant.owner.task() == snapshot.task)
    expect snapshot.exact == exact
    Reading { tick, random } = snapshot.reading
    times.expect_to_add_up_and_not_fall(
      snapshot.task,
      exact,
      (tick.user, tick.system),
      (random.user, random.system),
    )
    latest[snapshot.task] = snapshot.reading
  })

  expect latest == books.readings
}

test "a task that dodges the tick doesn't dodge random samples" {
  scenario = scenario_file.parse("duration 10s\ntask dodger every 1ms user 900us")
  dodger = run(scenario, each(1..=3), nanos.second).ledger.tasks[0].user
  expect dodger.exact == 9 * nanos.second and dodger.tick == 0

  // The standard deviation is 30ms.
  expect (dodger.random - dodger.exact).abs() < 120 * nanos.millisecond
}

test "the load counts waiting tasks, and decays through an idle stretch" {
  tasks = "tick 1s\ntask a until 1s user 3601s\ntask b until 1s user 3601s"
  busy = scenario_file.parse("duration 119m\n{tasks}")
  expect run(busy, 1, nanos.second).load.figures() == ["2.00", "2.00", "2.00"]

  // Both end just after the sample at two hours. Five minutes later, the averages are
  // 2/e^5, 2/e and 2/e^(1/3).
  rested = scenario_file.parse("duration 125m\n{tasks}")
  expect run(rested, 1, nanos.second).load.figures() == ["0.01", "0.74", "1.43"]
}

test "a century between two wakeups takes no time, however short the tick and the interval" {
  scenario = scenario_file.parse("duration 36500d\ntick 1ns\ntask a every 36499d user 5ns")
  expect run(scenario, 1, 1).ledger.tasks[0].user == Tally { exact: 10, tick: 10, random: 10 }
}

test "stretching a run over decades stretches its accounts exactly" {
  scenario = model.small_scenario(each(0..200))
  factor = nanos.longest / 300
  short = run(scenario, 1, 7).ledger
  long = run(model.stretched(scenario, factor), 1, 7 * factor).ledger

  for id, task in short.tasks {
    expect long.tasks[id].total().exact == task.total().exact * factor
    expect long.tasks[id].total().tick == task.total().tick * factor
  }

  for id, handler in short.handlers { expect long.handlers[id].exact == handler.exact * factor }
}

test "the load at each reading is what sampling the model every five seconds gives" {
  seed = each(0..300)
  scenario = model.small_scenario(seed)

  // Each of the model's instants stands for a few seconds, which may hold no sample or several.
  seconds = [1, 3, 5, 12][seed % 4]
  var averages = [0.0; 3], by_second = [averages].list()
  for instant in model.timeline(scenario) {
    for _ in 0..seconds {
      if by_second.size % 5 == 0 {
        averages = model.updated_loads(averages, F64(instant.runnable))
      }

      by_second.push(averages)
    }
  }

  long = model.stretched(scenario, seconds * nanos.second)
  books = run_and_watch(long, seed, (1 + seed % 23) * nanos.second, snapshot => {
    expect shows(snapshot.load.figures(), by_second[snapshot.time / nanos.second])
  })

  expect shows(books.load.figures(), averages)
}
