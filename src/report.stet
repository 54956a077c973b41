// The report that a person reads.
import ./accounting { Accounts }
import ./clocks { Tally }
import ./nanos
import ./ranking { Finding, Sampler, Threshold, Usage }
import ./scenario { Scenario }
import ./time_table { Cell }

pub fn text(scenario: Scenario, accounts: Accounts, sampler: Sampler, threshold: Threshold) -> Text
    uses nothing {
  // What's ranked is each task's user and system time together, by the rule that was asked for.
  claim ranking.rank called
  claim before ranking.rank(usages, ranked_by, limit) {
    ranked_by == sampler
      and limit == threshold
      and usages.size == accounts.ledger.tasks.size
      and every id, task in accounts.ledger.tasks {
        usages[id].tally.exact == task.user.exact + task.system.exact
          and usages[id].tally.tick == task.user.tick + task.system.tick
          and usages[id].tally.random == task.user.random + task.system.random
      }
  }

  var sections: List<Text> = [
    "Simulated {nanos.text(scenario.duration)} with a tick every {nanos.text(scenario.tick)}. "
      + "Times are in milliseconds.\n",
    ranking_section(scenario, accounts, sampler, threshold),
    accounts_section(scenario, accounts),
  ]

  if scenario.tasks.size > 0 { sections.push(modes_section(scenario, accounts)) }
  sections.push("Load averages over 1, 5 and 15 minutes: {accounts.load.figures().join(" ")}\n")
  sections.join("\n")
}

fn usages_of(accounts: Accounts) -> List<Usage> {
  List.filled_by(accounts.ledger.tasks.size, id => Usage {
    tally: accounts.ledger.tasks[id].total(),
    spread: if accounts.variances is some(variances) { variances.tasks[id].spread() } else { none },
  })
}

fn ranking_section(
  scenario: Scenario,
  accounts: Accounts,
  sampler: Sampler,
  threshold: Threshold,
) -> Text {
  flagged = ranking.rank(usages_of(accounts), sampler, threshold)
  rule = "{sampler.name} sampling by more than {threshold.limits().join(" and ")}"
  findings_table("Overcharged under {rule}", flagged.overcharged, scenario)
    + "\n"
    + findings_table("Escaped {rule}", flagged.escaped, scenario)
}

fn findings_table(title: Str, findings: [Finding], scenario: Scenario) -> Text {
  if findings.is_empty() { return "{title}: nobody\n" }

  var rows = List<List<Cell>>()
  for index, found in findings {
    rows.push([
      :figure("{index + 1}"),
      :label(scenario.tasks[found.task].name),
      :time(found.exact),
      :time(found.sampled),
      :difference(found.error()),
      :figure(percent_error(found)),
    ])
  }

  "{title}\n" + time_table.format(["rank", "task", "exact", "sampled", "error", "of exact"], rows)
}

fn percent_error(found: Finding) -> Text {
  tenths = (i128(found.error().abs()) * 1000).div_round(found.exact, :half_up)
    else panic("a task that never ran is never sampled, and so has no error")
  "{time_table.sign(found.error())}{tenths / 10}.{tenths % 10}%"
}

fn accounts_section(scenario: Scenario, accounts: Accounts) -> Text {
  ledger = accounts.ledger
  var rows = List<List<Cell>>()
  for id, task in scenario.tasks {
    rows.push(tally_row("task {task.name}", ledger.tasks[id].total()))
  }

  for id, interrupt in scenario.interrupts {
    rows.push(tally_row("irq {interrupt.name}", ledger.handlers[id]))
  }

  rows.push(tally_row("idle", ledger.idle))
  rows.push(tally_row("total", ledger.total))
  "Processor time by each clock\n" + time_table.format(["account", "exact", "tick", "random"], rows)
}

fn modes_section(scenario: Scenario, accounts: Accounts) -> Text {
  var rows = List<List<Cell>>()
  for id, task in scenario.tasks {
    tally = accounts.ledger.tasks[id]
    reading = accounts.readings[id]
    rows.push([
      :label(task.name),
      :label("exact"),
      :time(tally.user.exact),
      :time(tally.system.exact),
    ])
    rows.push([:label(""), :label("tick"), :time(reading.tick.user), :time(reading.tick.system)])
    rows.push([
      :label(""),
      :label("random"),
      :time(reading.random.user),
      :time(reading.random.system),
    ])
  }

  "User and system time, with the sampled shares scaled to the exact total\n"
    + time_table.format(["task", "by", "user", "system"], rows)
}

fn tally_row(name: Str, tally: Tally) -> List<Cell> {
  [:label(name), :time(tally.exact), :time(tally.tick), :time(tally.random)]
}
