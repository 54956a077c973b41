// Runs a scenario, and keeps every account of it.
import ./clocks { Clocks }
import ./ledger { Ledger }
import ./machine
import ./scenario { Scenario }

pub type Accounts { pub readonly ledger: Ledger, clocks: Clocks }

pub fn run(scenario: Scenario, seed: Int) -> Accounts {
  var accounts = Accounts {
    ledger: Ledger.new(scenario.tasks.size, scenario.interrupts.size),
    clocks: Clocks.new(scenario.tick, seed),
  }

  machine.run(scenario, span => accounts.ledger.charge(span.owner, accounts.clocks.read(span.end)))
  accounts
}
