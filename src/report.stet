// The report that a person reads.
import ./account { Account, Sampler }
import ./accounting { Books }
import ./clocks { Tally }
import ./nanos { Nanos }
import ./ranking { Rule, Threshold }
import ./scenario { Scenario }
import ./summary { Summary }
import ./time_table { Cell }

pub fn text(scenario: Scenario, summary: Summary) -> Text uses nothing {
  // The summary's accounts are ranked, by the rule that was asked for.
  claim ranking.rank called
  claim before ranking.rank(ranked, rule) { ranked == summary.accounts and rule == summary.rule }

  // The verdicts go by the same rule as the ranking, and the same figures.
  claim before Threshold.judge(limit, account, judged_by) {
    limit == summary.rule.threshold
      and judged_by == summary.rule.sampler
      and summary.accounts.has(account)
  }

  var sections: List<Text> = [
    "Simulated {nanos.text(scenario.duration)} with a tick every {nanos.text(scenario.tick)}. "
      + "Times are in milliseconds.\n",
    ranking_section(summary),
  ]

  if chance_section(summary) is some(section) { sections.push(section) }
  sections.push(accounts_section(summary))
  if scenario.tasks.size > 0 { sections.push(modes_section(scenario, summary.books)) }
  sections.push(loads_section(summary))
  sections.join("\n")
}

fn ranking_section(summary: Summary) -> Text {
  Rule { threshold, sampler, .. } = summary.rule
  flagged = ranking.rank(summary.accounts, summary.rule)
  how = "{sampler.name} sampling by more than {threshold.limits().join(" and ")}"
  ranking_table("Overcharged under {how}", flagged.overcharged, summary.accounts, sampler)
    + "\n"
    + ranking_table("Escaped {how}", flagged.escaped, summary.accounts, sampler)
}

fn ranking_table(title: Str, ranked: [Size], accounts: [Account], sampler: Sampler) -> Text {
  if ranked.is_empty() { return "{title}: nobody\n" }

  var rows = List<List<Cell>>()
  for index, id in ranked {
    account = accounts[id]
    rows.push([
      :figure("{index + 1}"),
      // The column is headed "task", so only a handler needs its kind.
      :label(if account.kind is :task { account.name } else { account.full_name() }),
      :time(account.tally.exact),
      :time(account.sampled(sampler)),
      :difference(account.error(sampler)),
      :figure(in_percent(account.error(sampler), account.tally.exact)),
    ])
  }

  "{title}\n" + time_table.format(["rank", "task", "exact", "sampled", "error", "of exact"], rows)
}

// Has a row for each account with a spread, and is left out if there are none.
fn chance_section(summary: Summary) -> Text? {
  var rows = List<List<Cell>>()
  for account in summary.accounts {
    spread = account.spread else continue
    rows.push([
      :label(account.full_name()),
      :label(summary.rule.threshold.judge(account, summary.rule.sampler).name),
      :time(spread),
      :figure(in_spreads(account.error(:tick), spread)),
      :figure(in_spreads(account.error(:random), spread)),
    ])
  }

  if rows.is_empty() { return none }
  "Errors against chance\n"
    + time_table.format(["account", "verdict", "spread", "tick", "random"], rows)
}

fn in_percent(error: Int, exact: Nanos) -> Text { signed_ratio(error, exact, 100, "%") }
fn in_spreads(error: Int, spread: Nanos) -> Text { signed_ratio(error, spread, 1, "sd") }

// Writes error / base * scale to one decimal, with halves rounded away from zero. Only an error of
// zero has no sign.
fn signed_ratio(error: Int, base: Nanos, scale: Int, suffix: Str) -> Text {
  if error == 0 { return "0.0{suffix}" }

  // One that never ran is never sampled, and one with no spread fills each period that it's in.
  tenths = (i128(error.abs()) * scale * 10).div_round(base, :half_up)
    else panic("an account with no time or no spread has no error")
  "{time_table.sign(error)}{tenths / 10}.{tenths % 10}{suffix}"
}

fn accounts_section(summary: Summary) -> Text {
  var rows = summary.accounts.map(account => tally_row(account.full_name(), account.tally))
  rows.push(tally_row("idle", summary.books.ledger.idle))
  rows.push(tally_row("total", summary.books.ledger.total))
  "Processor time by each clock\n" + time_table.format(["account", "exact", "tick", "random"], rows)
}

fn modes_section(scenario: Scenario, books: Books) -> Text {
  var rows = List<List<Cell>>()
  for id, task in scenario.tasks {
    tally = books.ledger.tasks[id]
    reading = books.readings[id]
    rows.push([
      :label(task.name),
      :label("exact"),
      :time(tally.user.exact),
      :time(tally.system.exact),
    ])
    rows.push([:label(""), :label("tick"), :time(reading.tick.user), :time(reading.tick.system)])
    rows.push([
      :label(""),
      :label("random"),
      :time(reading.random.user),
      :time(reading.random.system),
    ])
  }

  interval = nanos.text(books.interval)
  "User and system time, with the sampled shares scaled to the exact total every {interval}\n"
    + time_table.format(["task", "by", "user", "system"], rows)
}

fn loads_section(summary: Summary) -> Text {
  "Load averages over 1, 5 and 15 minutes: {summary.books.load.figures().join(" ")}\n"
    + "Exact load averages over 1, 5 and 15 minutes: {summary.exact_load.figures().join(" ")}\n"
}

fn tally_row(name: Str, tally: Tally) -> List<Cell> {
  [:label(name), :time(tally.exact), :time(tally.tick), :time(tally.random)]
}
