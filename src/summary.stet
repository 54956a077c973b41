// Runs a scenario for a report. Besides the books, that needs the exact load, and the spreads if
// the threshold has a limit in them. A history shows neither, so it doesn't spend time on them.
import ./account { Account }
import ./accounting { Books }
import ./exact_load { ExactLoad }
import ./ledger { Ledger }
import ./machine { Machine }
import ./nanos { Length }
import ./ranking { Rule }
import ./scenario { Scenario }
import ./spread { Variances }

pub type Summary {
  pub readonly rule: Rule,
  pub readonly books: Books,
  pub readonly accounts: List<Account>,
  pub readonly exact_load: ExactLoad,
}
  // The spreads are there just when the threshold needs them.
  claim every account in @accounts {
    (account.spread is none) == (@rule.threshold.spreads is none)
  }

  claim are_accounts_of(@accounts, @books.ledger)

// The tasks come first, each with its user and system time together, and then the handlers.
spec fn are_accounts_of(accounts: [Account], ledger: Ledger) -> Bool {
  accounts.size == ledger.tasks.size + ledger.handlers.size
    and every id, task in ledger.tasks {
      accounts[id].kind is :task
        and accounts[id].tally.exact == task.user.exact + task.system.exact
        and accounts[id].tally.tick == task.user.tick + task.system.tick
        and accounts[id].tally.random == task.user.random + task.system.random
    }
    and every id, handler in ledger.handlers {
      account = accounts[ledger.tasks.size + id]
      account.kind is :irq and account.tally == handler
    }
}

pub fn of(scenario: Scenario, seed: Int, interval: Length, rule: Rule) -> Summary uses nothing {
  claim result.rule == rule
  claim result.books.is_settled() and result.books.now() == scenario.duration
  claim before Books.new(given, given_seed, _) { given == scenario and given_seed == seed }
  claim before Books.record(_, span, _) {
    last Machine.next_span returned some(ran) and ran == span
  }

  // The readings that the report shows aren't below any earlier ones.
  claim accounting.are_snapshots_behind(result.books.readings)

  // The exact load gets each span once and whole, whatever the seed and the interval.
  claim result.exact_load.now == scenario.duration
  claim before ExactLoad.advance(exact_load, now, runnable) {
    last Machine.next_span returned some(span)
      and exact_load.now == span.start
      and now == span.end
      and runnable == span.runnable
  }

  // So do any variances, and each account's spread comes from its own.
  claim before Variances.charge(_, owner, start, end) {
    last Machine.next_span returned some(span)
      and owner == span.owner
      and start.exact == span.start
      and end.exact == span.end
  }

  claim last accounts_of(_, _, measured) returned accounts
    and accounts == result.accounts
    and if measured is some(all) { all.tick == scenario.tick and all.now == scenario.duration }

  var books = Books.new(scenario, seed, interval), exact_load = ExactLoad.new()

  // A busy run takes about a tenth longer with these.
  var variances = rule.threshold.spreads.map(_ => Variances.new(scenario))
  var processor = Machine.new(scenario)
  while processor.next_span() is some(span) {
    invariant books.now() == processor.now and processor.duration == scenario.duration
    invariant exact_load.now == processor.now and books.clocks.tick == scenario.tick
    invariant (variances is none) == (rule.threshold.spreads is none)
    invariant if variances is some(measured) {
      measured.now == processor.now and measured.tick == scenario.tick
    }

    invariant accounting.are_snapshots_behind(books.readings)

    start = books.ledger.total
    books.record(span, _ => {})
    exact_load.advance(span.end, span.runnable)
    if edit variances is some(measured) and span.start < span.end {
      measured.charge(span.owner, start, books.ledger.total)
    }
  }

  books.take_reading(_ => {})
  Summary { rule, accounts: accounts_of(scenario, books.ledger, variances), books, exact_load }
}

fn accounts_of(scenario: Scenario, ledger: Ledger, variances: Variances?) -> List<Account> {
  claim are_accounts_of(result, ledger)
  claim every account in result { (account.spread is none) == (variances is none) }
  claim if variances is some(measured) {
    every id, account in result {
      tasks = ledger.tasks.size
      variance = if id < tasks { measured.tasks[id] } else { measured.handlers[id - tasks] }
      account.spread == variance.spread()
    }
  }

  tasks = List.filled_by(ledger.tasks.size, id => Account {
    kind: :task,
    name: scenario.tasks[id].name,
    tally: ledger.tasks[id].total(),
    spread: variances.map(measured => measured.tasks[id].spread()),
  })

  handlers = List.filled_by(ledger.handlers.size, id => Account {
    kind: :irq,
    name: scenario.interrupts[id].name,
    tally: ledger.handlers[id],
    spread: variances.map(measured => measured.handlers[id].spread()),
  })

  tasks + handlers
}
