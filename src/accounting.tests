import random
import ./clocks { Tally }
import ./machine { Owner }
import ./model
import ./nanos
import ./scenario as scenario_file

// Returns what `owner` has been charged by the end of `instants`, by looking at each nanosecond.
fn model_tally(instants: [model.Instant], owner: Owner, tick: Int, seed: Int) -> Tally {
  var tally = Tally {}
  for now, instant in instants {
    if instant.owner != owner { continue }
    var generator = random.stream(seed, now / tick)
    tally.exact += 1
    if (now + 1) % tick == 0 { tally.tick += tick }
    if now % tick == generator.below(tick) { tally.random += tick }
  }

  tally
}

test "every account matches the model" {
  seed = each(0..300)
  scenario = model.small_scenario(seed)
  instants = model.timeline(scenario)
  ledger = run(scenario, seed).ledger

  expect ledger.total.exact == scenario.duration
  expect ledger.idle == model_tally(instants, :idle, scenario.tick, seed)
  for id, task in ledger.tasks {
    expect task.user == model_tally(instants, :user(id), scenario.tick, seed)
    expect task.system == model_tally(instants, :system(id), scenario.tick, seed)
  }

  for id, handler in ledger.handlers {
    expect handler == model_tally(instants, :handler(id), scenario.tick, seed)
  }
}

test "a task that dodges the tick doesn't dodge random samples" {
  scenario = scenario_file.parse("duration 10s\ntask dodger every 1ms user 900us")
  dodger = run(scenario, each(1..=3)).ledger.tasks[0].user
  expect dodger.exact == 9 * nanos.second and dodger.tick == 0

  // The standard deviation is 30ms.
  expect (dodger.random - dodger.exact).abs() < 120 * nanos.millisecond
}
