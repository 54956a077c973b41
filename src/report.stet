// The report that a person reads.
import ./accounting { Books }
import ./clocks { Tally }
import ./ledger { Ledger }
import ./nanos { Nanos }
import ./ranking { Finding, Sampler, Threshold, Usage }
import ./scenario { Scenario }
import ./summary { Summary }
import ./time_table { Cell }

pub fn text(
  scenario: Scenario,
  summary: Summary,
  sampler: Sampler,
  ranks_irqs: Bool = false,
) -> Text uses nothing {
  // What's ranked is the tasks and any handlers after them, by the rule that was asked for.
  claim ranking.rank called
  claim before ranking.rank(ranked, ranked_by, limit) {
    ranked_by == sampler
      and limit == summary.threshold
      and ranked
        == if ranks_irqs {
          summary.usages[..]
        } else {
          summary.usages[..summary.books.ledger.tasks.size]
        }
  }

  // The verdicts go by the same rule as the ranking, and the same figures.
  claim before Threshold.judge(limit, usage, judged_by) {
    limit == summary.threshold and judged_by == sampler and summary.usages.has(usage)
  }

  Summary { threshold, books, usages, .. } = summary
  candidates = if ranks_irqs { usages[..] } else { usages[..books.ledger.tasks.size] }
  var sections: List<Text> = [
    "Simulated {nanos.text(scenario.duration)} with a tick every {nanos.text(scenario.tick)}. "
      + "Times are in milliseconds.\n",
    ranking_section(scenario, candidates, sampler, threshold),
  ]

  if chance_section(scenario, usages, sampler, threshold) is some(section) {
    sections.push(section)
  }

  sections.push(accounts_section(scenario, usages, books.ledger))
  if scenario.tasks.size > 0 { sections.push(modes_section(scenario, books)) }
  sections.push(loads_section(summary))
  sections.join("\n")
}

// `id` counts the tasks, and then the handlers.
fn account_name(scenario: Scenario, id: Size) -> Text {
  if scenario.tasks.get(id) is some(task) { return "task {task.name}" }
  "irq {scenario.interrupts[id - scenario.tasks.size].name}"
}

fn ranking_section(
  scenario: Scenario,
  usages: [Usage],
  sampler: Sampler,
  threshold: Threshold,
) -> Text {
  proved require every usage in usages { threshold.can_judge(usage) }

  flagged = ranking.rank(usages, sampler, threshold)
  rule = "{sampler.name} sampling by more than {threshold.limits().join(" and ")}"
  findings_table("Overcharged under {rule}", flagged.overcharged, scenario)
    + "\n"
    + findings_table("Escaped {rule}", flagged.escaped, scenario)
}

fn findings_table(title: Str, findings: [Finding], scenario: Scenario) -> Text {
  if findings.is_empty() { return "{title}: nobody\n" }

  var rows = List<List<Cell>>()
  for index, found in findings {
    name = scenario.tasks.get(found.account)?.name else account_name(scenario, found.account)
    rows.push([
      :figure("{index + 1}"),
      :label(name),
      :time(found.exact),
      :time(found.sampled),
      :difference(found.error()),
      :figure(percent_error(found)),
    ])
  }

  "{title}\n" + time_table.format(["rank", "task", "exact", "sampled", "error", "of exact"], rows)
}

fn percent_error(found: Finding) -> Text {
  tenths = (i128(found.error().abs()) * 1000).div_round(found.exact, :half_up)
    else panic("an account that never ran is never sampled, and so has no error")
  "{time_table.sign(found.error())}{tenths / 10}.{tenths % 10}%"
}

// Has a row for each account with a spread, and is left out if there are none.
fn chance_section(
  scenario: Scenario,
  usages: [Usage],
  sampler: Sampler,
  threshold: Threshold,
) -> Text? {
  proved require every usage in usages { threshold.can_judge(usage) }

  var rows = List<List<Cell>>()
  for id, usage in usages {
    spread = usage.spread else continue
    rows.push([
      :label(account_name(scenario, id)),
      :label(threshold.judge(usage, sampler).name),
      :time(spread),
      :figure(in_spreads(usage.error(:tick), spread)),
      :figure(in_spreads(usage.error(:random), spread)),
    ])
  }

  if rows.is_empty() { return none }
  "Errors against chance\n"
    + time_table.format(["account", "verdict", "spread", "tick", "random"], rows)
}

fn in_spreads(error: Int, spread: Nanos) -> Text {
  if error == 0 { return "0.0sd" }
  tenths = (i128(error.abs()) * 10).div_round(spread, :half_up)
    else panic("an account with no spread fills each period that it's in, and so has no error")
  "{time_table.sign(error)}{tenths / 10}.{tenths % 10}sd"
}

fn accounts_section(scenario: Scenario, usages: [Usage], ledger: Ledger) -> Text {
  var rows = List<List<Cell>>()
  for id, usage in usages {
    rows.push(tally_row(account_name(scenario, id), usage.tally))
  }

  rows.push(tally_row("idle", ledger.idle))
  rows.push(tally_row("total", ledger.total))
  "Processor time by each clock\n" + time_table.format(["account", "exact", "tick", "random"], rows)
}

fn modes_section(scenario: Scenario, books: Books) -> Text {
  var rows = List<List<Cell>>()
  for id, task in scenario.tasks {
    tally = books.ledger.tasks[id]
    reading = books.readings[id]
    rows.push([
      :label(task.name),
      :label("exact"),
      :time(tally.user.exact),
      :time(tally.system.exact),
    ])
    rows.push([:label(""), :label("tick"), :time(reading.tick.user), :time(reading.tick.system)])
    rows.push([
      :label(""),
      :label("random"),
      :time(reading.random.user),
      :time(reading.random.system),
    ])
  }

  interval = nanos.text(books.interval)
  "User and system time, with the sampled shares scaled to the exact total every {interval}\n"
    + time_table.format(["task", "by", "user", "system"], rows)
}

fn loads_section(summary: Summary) -> Text {
  "Load averages over 1, 5 and 15 minutes: {summary.books.load.figures().join(" ")}\n"
    + "Exact load averages over 1, 5 and 15 minutes: {summary.exact_load.figures().join(" ")}\n"
}

fn tally_row(name: Str, tally: Tally) -> List<Cell> {
  [:label(name), :time(tally.exact), :time(tally.tick), :time(tally.random)]
}
