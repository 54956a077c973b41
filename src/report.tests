// These read the numbers back out of a report, and compare them with the model's.
import ./helpers { shows }
import ./model
import ./scenario as scenario_file
import ./summary

const any_error = Rule { threshold: Threshold { time: 0 } }

// Returns the rows of the table with this title, with one space between cells.
fn rows_under(report: Str, title: Str) -> List<Text> {
  section = report.split_text("\n\n").first_where(part => part.starts_with(title))
    else panic("the report has no section {title}")
  if section == "{title}: nobody" { return [] }
  section.lines()[2..].map(row => row.words().map(cell => in_nanos(cell)).join(" "))
}

// The model's times are under a microsecond, so they're shown with six places unless all are 0.
fn in_nanos(cell: Str) -> Text {
  (before, some(digits)) = cell.cut_text("0.000") else return cell
  "{before}{digits.to_int() else panic("{cell} isn't a time")}"
}

fn model_total(scenario: Scenario, id: Size, seed: Int) -> Tally {
  instants = model.timeline(scenario)
  user = model.tally(instants, :user(id), scenario.tick, seed)
  system = model.tally(instants, :system(id), scenario.tick, seed)
  Tally {
    exact: user.exact + system.exact,
    tick: user.tick + system.tick,
    random: user.random + system.random,
  }
}

// Returns each task's and handler's name in the accounts, its total and its spread.
fn model_accounts(scenario: Scenario, seed: Int) -> List<(Text, Tally, Int)> {
  instants = model.timeline(scenario)
  var accounts = List<(Text, Tally, Int)>()
  for id, task in scenario.tasks {
    spread = model.spread(instants, [:user(id), :system(id)], scenario.tick)
    accounts.push(("task {task.name}", model_total(scenario, id, seed), spread))
  }

  for id, irq in scenario.interrupts {
    tally = model.tally(instants, :handler(id), scenario.tick, seed)
    accounts.push(("irq {irq.name}", tally, model.spread(instants, [:handler(id)], scenario.tick)))
  }

  accounts
}

test "the rankings have the model's tasks and handlers, in its order" {
  seed = each(0..100)
  sampler = each(Sampler.all)
  scenario = model.small_scenario(seed)
  percent = [0, 10, 50][seed % 3]
  limits = each("{percent}%", "{percent}% and 2ns and 0.5sd")
  threshold = Threshold.read(limits.replace(" and ", ",")) else panic("that's a threshold")
  ranks_irqs = each(false, true)
  report = text(scenario, summary.of(scenario, seed, 7, Rule { threshold, sampler, ranks_irqs }))
  expected = model_accounts(scenario, seed)

  for (title, direction, sign) in [("Overcharged under", 1, "+"), ("Escaped", -1, "-")] {
    var flagged = List<(Int, Int, Text)>()
    for id, (account, total, spread) in expected {
      if account.starts_with("irq ") and not ranks_irqs { continue }
      sampled = if sampler is :tick { total.tick } else { total.random }
      error = (sampled - total.exact) * direction
      if error * 100 <= total.exact * percent { continue }
      if limits.ends_with("sd") and (error <= 2 or 2 * error <= spread) { continue }
      tenths = (error * 2000 + total.exact) / (2 * total.exact)
      share = "{sign}{tenths / 10}.{tenths % 10}%"
      name = account.trim_prefix("task ")
      flagged.push((-error, id, "{name} {total.exact} {sampled} {sign}{error} {share}"))
    }

    flagged.sort()
    expect rows_under(report, "{title} {sampler.name} sampling by more than {limits}")
      == List.filled_by(flagged.size, index => "{index + 1} {flagged[index].2}")
  }
}

fn model_in_spreads(error: Int, spread: Int) -> Text {
  if error == 0 { return "0.0sd" }
  tenths = (error.abs() * 20 + spread) / (2 * spread)
  "{if error > 0 { "+" } else { "-" }}{tenths / 10}.{tenths % 10}sd"
}

test "errors against chance are the model's" {
  seed = each(0..100)
  sampler = each(Sampler.all)
  limits = each("0.5sd", "10%,0.5sd")
  scenario = model.small_scenario(seed)
  var expected = List<Text>()
  for (name, tally, spread) in model_accounts(scenario, seed) {
    (by_tick, by_random) = (tally.tick - tally.exact, tally.random - tally.exact)
    error = (if sampler is :tick { by_tick } else { by_random }).abs()
    verdict = match (limits == "0.5sd", error * 10 > tally.exact, error * 2 > spread) {
      (true, _, true) | (false, true, true) => "over"
      (false, true, false) => "unsure"
      else => "within"
    }

    errors = "{model_in_spreads(by_tick, spread)} {model_in_spreads(by_random, spread)}"
    expected.push("{name} {verdict} {spread} {errors}")
  }

  threshold = Threshold.read(limits) else panic("that's a threshold")
  report = text(scenario, summary.of(scenario, seed, 7, Rule { threshold, sampler }))
  if expected.is_empty() {
    expect not report.contains("Errors against chance")
  } else {
    expect rows_under(report, "Errors against chance") == expected
  }
}

test "an error in spreads keeps its sign, rounds halves away from zero and has no commas" {
  expect in_spreads(0, each(0, 100)) == "0.0sd"
  expect in_spreads(4, 100) == "+0.0sd" and in_spreads(-4, 100) == "-0.0sd"
  expect in_spreads(25, 100) == "+0.3sd" and in_spreads(-25, 100) == "-0.3sd"
  expect in_spreads(-nanos.longest, 1) == "-3153600000000000000.0sd"
}

test "every account is shown under its own name" {
  seed = each(0..100)
  scenario = model.small_scenario(seed)
  instants = model.timeline(scenario)
  var tallies = model_accounts(scenario, seed).map(((name, tally, _)) => (name, tally))
  tallies.push(("idle", model.tally(instants, :idle, scenario.tick, seed)))
  total = Tally {
    exact: scenario.duration,
    tick: tallies.sum(row => row.1.tick),
    random: tallies.sum(row => row.1.random),
  }

  tallies.push(("total", total))

  report = text(scenario, summary.of(scenario, seed, 7, any_error))
  expect rows_under(report, "Processor time by each clock")
    == tallies.map(((name, tally)) => "{name} {tally.exact} {tally.tick} {tally.random}")
}

test "user and system times are shown as the model last read them" {
  seed = each(0..100)
  scenario = model.small_scenario(seed)
  instants = model.timeline(scenario)
  var expected = List<Text>()
  for reading in model.readings(scenario, seed, 7).last_items(scenario.tasks.size) {
    user = instants.count(instant => instant.owner == :user(reading.task))
    expected.push("task{reading.task} exact {user} {reading.exact - user}")
    expected.push("tick {reading.tick.0} {reading.tick.1}")
    expected.push("random {reading.random.0} {reading.random.1}")
  }

  report = text(scenario, summary.of(scenario, seed, 7, any_error))
  if scenario.tasks.is_empty() {
    expect not report.contains("User and system time")
  } else {
    expect rows_under(report, "User and system time") == expected
  }
}

test "every report ends with the model's exact loads" {
  seed = each(0..300)
  scenario = model.small_scenario(seed)

  // Five seconds may hold many of the model's instants, or be only part of one.
  tenths = [1, 7, 10, 50, 123][seed % 5]
  long = model.stretched(scenario, tenths * 100 * nanos.millisecond)
  interval = (1 + seed % 23) * 700 * nanos.millisecond
  report = text(long, summary.of(long, seed, interval, any_error))

  last_line = report.lines().last() else panic("a report has lines")
  (title, some(figures)) = last_line.cut(':') else panic("a line of loads has a colon")
  expect title == "Exact load averages over 1, 5 and 15 minutes"
  averages = model.exact_loads(model.timeline(scenario), tenths)
  expect shows(figures.words().map(figure => copy figure), averages)
}
