// The report that a person reads.
import ./accounting { Accounts }
import ./clocks { Tally }
import ./nanos
import ./scenario { Scenario }
import ./time_table { Cell }

pub fn text(scenario: Scenario, accounts: Accounts) -> Text {
  sections = [
    "Simulated {nanos.text(scenario.duration)} with a tick every {nanos.text(scenario.tick)}. "
      + "Times are in milliseconds.\n",
    accounts_section(scenario, accounts),
  ]

  sections.join("\n")
}

fn accounts_section(scenario: Scenario, accounts: Accounts) -> Text {
  ledger = accounts.ledger
  var rows = List<List<Cell>>()
  for id, task in scenario.tasks {
    rows.push(tally_row("task {task.name}", ledger.tasks[id].total()))
  }

  for id, interrupt in scenario.interrupts {
    rows.push(tally_row("irq {interrupt.name}", ledger.handlers[id]))
  }

  rows.push(tally_row("idle", ledger.idle))
  rows.push(tally_row("total", ledger.total))
  time_table.format(["account", "exact", "tick", "random"], rows)
}

fn tally_row(name: Str, tally: Tally) -> List<Cell> {
  [:label(name), :time(tally.exact), :time(tally.tick), :time(tally.random)]
}
