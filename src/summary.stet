// Runs a scenario for a report. Besides the books, that needs the exact load, and the spreads if
// the threshold has a limit in them. A history shows neither, so it doesn't spend time on them.
import ./accounting { Books }
import ./exact_load { ExactLoad }
import ./machine { Machine }
import ./nanos { Length }
import ./ranking { Threshold, Usage }
import ./scenario { Scenario }
import ./spread { Variances }

pub type Summary {
  pub readonly threshold: Threshold,
  pub readonly books: Books,
  pub readonly usages: List<Usage>,  // the tasks', and then the handlers'
  pub readonly exact_load: ExactLoad,
}
  // The spreads are there just when the threshold needs them.
  claim every usage in @usages { (usage.spread is none) == (@threshold.spreads is none) }

  claim @usages.size == @books.ledger.tasks.size + @books.ledger.handlers.size
  claim every id, task in @books.ledger.tasks {
    @usages[id].tally.exact == task.user.exact + task.system.exact
      and @usages[id].tally.tick == task.user.tick + task.system.tick
      and @usages[id].tally.random == task.user.random + task.system.random
  }

  claim every id, handler in @books.ledger.handlers {
    @usages[@books.ledger.tasks.size + id].tally == handler
  }

pub fn of(scenario: Scenario, seed: Int, interval: Length, threshold: Threshold) -> Summary
    uses nothing {
  claim result.threshold == threshold
  claim result.books.is_settled() and result.books.now() == scenario.duration
  claim before Books.new(given, given_seed, _) { given == scenario and given_seed == seed }
  claim before Books.record(_, span, _) {
    last Machine.next_span returned some(ran) and ran == span
  }

  // The readings that the report shows aren't below any earlier ones.
  claim accounting.are_snapshots_behind(result.books.readings)

  // The exact load gets each span once and whole, whatever the seed and the interval.
  claim result.exact_load.now == scenario.duration
  claim before ExactLoad.advance(exact_load, now, runnable) {
    last Machine.next_span returned some(span)
      and exact_load.now == span.start
      and now == span.end
      and runnable == span.runnable
  }

  // So do any variances, and each account's spread comes from its own.
  claim before Variances.charge(_, owner, start, end) {
    last Machine.next_span returned some(span)
      and owner == span.owner
      and start.exact == span.start
      and end.exact == span.end
  }

  claim last usages_of(_, measured) returned usages
    and usages == result.usages
    and if measured is some(all) { all.tick == scenario.tick and all.now == scenario.duration }

  var books = Books.new(scenario, seed, interval), exact_load = ExactLoad.new()

  // A busy run takes about a tenth longer with these.
  var variances = threshold.spreads.map(_ => Variances.new(scenario))
  var processor = Machine.new(scenario)
  while processor.next_span() is some(span) {
    invariant books.now() == processor.now and processor.duration == scenario.duration
    invariant exact_load.now == processor.now and books.clocks.tick == scenario.tick
    invariant if variances is some(measured) {
      measured.now == processor.now and measured.tick == scenario.tick
    }

    invariant accounting.are_snapshots_behind(books.readings)

    start = books.ledger.total
    books.record(span, _ => {})
    exact_load.advance(span.end, span.runnable)
    if edit variances is some(measured) and span.start < span.end {
      measured.charge(span.owner, start, books.ledger.total)
    }
  }

  books.take_reading(_ => {})
  Summary { threshold, usages: usages_of(books, variances), books, exact_load }
}

fn usages_of(books: Books, variances: Variances?) -> List<Usage> {
  claim if variances is some(measured) {
    every id, usage in result {
      usage.spread == (measured.tasks + measured.handlers)[id].spread()
    }
  }

  tallies = books.ledger.tasks.map(task => task.total()) + books.ledger.handlers
  measured = variances else return tallies.map(tally => Usage { tally })
  spreads = (measured.tasks + measured.handlers).map(variance => variance.spread())
  List.filled_by(tallies.size, id => Usage { tally: tallies[id], spread: spreads[id] })
}
