import ./model
import ./nanos
import ./ranking { Threshold }
import ./scenario as scenario_file

const in_time = Rule { threshold: Threshold { time: 0 } }
const in_spreads = Rule { threshold: Threshold { spreads: 0 } }

test "spreads are measured only for a threshold that has a limit in them" {
  scenario = scenario_file.parse("duration 1ms\ntask a user 1ms\nirq b every 1ms cost 500us")
  expect of(scenario, 1, 7, in_time).accounts.map(account => account.spread) == [none, none]
  expect of(scenario, 1, 7, in_spreads).accounts.map(account => account.spread)
    == [500_000, 500_000]
}

test "measuring the spreads changes no other figure" {
  seed = each(0..100)
  scenario = model.small_scenario(seed)
  plain = of(scenario, seed, 1 + seed % 20, in_time)
  measured = of(scenario, seed, 1 + seed % 20, in_spreads)
  expect measured.books == plain.books and measured.exact_load == plain.exact_load
  expect measured.accounts.map(account => Account { ..account, spread: none }) == plain.accounts
}

test "every spread matches the model, whatever the seed and the interval" {
  scenario = model.small_scenario(each(0..300))
  instants = model.timeline(scenario)
  (seed, interval) = each((1, 1), (2, 7), (3, 1000))
  accounts = of(scenario, seed, interval, in_spreads).accounts

  for id in 0..scenario.tasks.size {
    expect accounts[id].spread == model.spread(instants, [:user(id), :system(id)], scenario.tick)
  }

  for id in 0..scenario.interrupts.size {
    expect accounts[scenario.tasks.size + id].spread
      == model.spread(instants, [:handler(id)], scenario.tick)
  }
}

test "a spread is the standard deviation of the random total over many seeds" {
  scenario =
    scenario_file.parse("duration 20500us\ntask a every 1300us user 300us sleep 100us kernel 400us")

  totals = List.filled_by(2000, seed => of(scenario, seed, nanos.second, in_time).accounts[0].tally)
  squares = totals.sum(total => (total.random - total.exact).pow(2))
  spread =
    of(scenario, 1, nanos.second, in_spreads).accounts[0].spread else panic("it was asked for")

  // From 2,000 seeds, the estimate's own standard deviation is about 1.6%.
  expect ((squares / totals.size).isqrt() - spread).abs() < spread / 20
}

test "the exact loads are the same to the last bit, whatever the seed and the interval" (
  seed: Int,
  interval: u8,
) {
  scenario = model.stretched(model.small_scenario(seed), 7 * nanos.second)
  expect of(scenario, seed, (Int(interval) + 1) * 300 * nanos.millisecond, in_time).exact_load
    == of(scenario, 1, nanos.longest, in_time).exact_load
}

test "nothing overflows when every time is near the limit" {
  time = nanos.text(nanos.longest - each(0, 1))
  start = nanos.text(each(0, 2, nanos.longest - 1, nanos.longest))
  lines: List<Text> = [
    "duration 36500d",
    "tick {time}",
    "task a every {time} from {start} user 1ns sleep {time}",
    "task b every {time} kernel {time}",
    "irq c every {time} from {start} cost {each("1ns", "36500d")}",
  ]

  scenario = scenario_file.parse(lines.join("\n"))
  summary = of(scenario, 1, nanos.longest - 1, in_spreads)
  expect summary.books.now() == nanos.longest
  for account in summary.accounts {
    expect account.spread is some(spread) and spread <= nanos.longest / 2
  }
}
