// Runs a scenario for a report. Besides the accounts, that needs the exact load, and the spreads if
// the threshold has a limit in them. A history shows neither, so it doesn't spend time on them.
import ./accounting { Accounts }
import ./exact_load { ExactLoad }
import ./machine { Machine }
import ./nanos { Length }
import ./ranking { Threshold, Usage }
import ./scenario { Scenario }
import ./spread { Variances }

pub type Summary {
  pub readonly threshold: Threshold,
  pub readonly accounts: Accounts,
  pub readonly usages: List<Usage>,  // the tasks', and then the handlers'
  pub readonly exact_load: ExactLoad,
}
  // The spreads are there just when the threshold needs them.
  claim every usage in @usages { (usage.spread is none) == (@threshold.spreads is none) }

  claim @usages.size == @accounts.ledger.tasks.size + @accounts.ledger.handlers.size
  claim every id, task in @accounts.ledger.tasks {
    @usages[id].tally.exact == task.user.exact + task.system.exact
      and @usages[id].tally.tick == task.user.tick + task.system.tick
      and @usages[id].tally.random == task.user.random + task.system.random
  }

  claim every id, handler in @accounts.ledger.handlers {
    @usages[@accounts.ledger.tasks.size + id].tally == handler
  }

pub fn of(scenario: Scenario, seed: Int, interval: Length, threshold: Threshold) -> Summary
    uses nothing {
  claim result.threshold == threshold
  claim result.accounts.is_settled() and result.accounts.now() == scenario.duration
  claim before Accounts.new(given, given_seed, _) { given == scenario and given_seed == seed }
  claim before Accounts.record(_, span, _) {
    last Machine.next_span returned some(ran) and ran == span
  }

  // The readings that the report shows aren't below any earlier ones.
  claim accounting.are_snapshots_behind(result.accounts.readings)

  // The exact load gets each span once and whole, whatever the seed and the interval.
  claim result.exact_load.now == scenario.duration
  claim before ExactLoad.advance(exact_load, now, runnable) {
    last Machine.next_span returned some(span)
      and exact_load.now == span.start
      and now == span.end
      and runnable == span.runnable
  }

  // So do any variances, and each account's spread comes from its own.
  claim before Variances.charge(_, owner, start, end) {
    last Machine.next_span returned some(span)
      and owner == span.owner
      and start.exact == span.start
      and end.exact == span.end
  }

  claim last usages_of(_, measured) returned usages
    and usages == result.usages
    and if measured is some(all) { all.tick == scenario.tick and all.now == scenario.duration }

  var accounts = Accounts.new(scenario, seed, interval), exact_load = ExactLoad.new()

  // A busy run takes about a tenth longer with these.
  var variances = threshold.spreads.map(_ => Variances.new(scenario))
  var processor = Machine.new(scenario)
  while processor.next_span() is some(span) {
    invariant accounts.now() == processor.now and processor.duration == scenario.duration
    invariant exact_load.now == processor.now and accounts.clocks.tick == scenario.tick
    invariant if variances is some(measured) {
      measured.now == processor.now and measured.tick == scenario.tick
    }

    invariant accounting.are_snapshots_behind(accounts.readings)

    start = accounts.ledger.total
    accounts.record(span, _ => {})
    exact_load.advance(span.end, span.runnable)
    if edit variances is some(measured) and span.start < span.end {
      measured.charge(span.owner, start, accounts.ledger.total)
    }
  }

  accounts.take_reading(_ => {})
  Summary { threshold, usages: usages_of(accounts, variances), accounts, exact_load }
}

fn usages_of(accounts: Accounts, variances: Variances?) -> List<Usage> {
  claim if variances is some(measured) {
    every id, usage in result {
      usage.spread == (measured.tasks + measured.handlers)[id].spread()
    }
  }

  tallies = accounts.ledger.tasks.map(task => task.total()) + accounts.ledger.handlers
  measured = variances else return tallies.map(tally => Usage { tally })
  spreads = (measured.tasks + measured.handlers).map(variance => variance.spread())
  List.filled_by(tallies.size, id => Usage { tally: tallies[id], spread: spreads[id] })
}
