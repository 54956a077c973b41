// Finds the tasks and handlers that sampling overcharged, and those that escaped it.
import ./clocks { Charge, Tally }
import ./nanos { Nanos }

pub type Sampler = tick | random

// An error is flagged if it's over every one of these limits.
pub data Threshold {
  share: TenThousandths? = none,  // a percentage of the exact time
  time: Nanos? = none,
  spreads: TenThousandths? = none,
} where share is not none or time is not none or spreads is not none

pub type TenThousandths = Int where it >= 0
pub const one_percent = 10_000
pub const one_spread = 10_000

// Writes each limit as a user would.
pub fn Threshold.limits(self) -> List<Text> {
  var limits = List<Text>()
  if @share is some(share) { limits.push("{decimal(share)}%") }
  if @time is some(time) { limits.push(nanos.text(time)) }
  if @spreads is some(spreads) { limits.push("{decimal(spreads)}sd") }
  limits
}

fn decimal(number: TenThousandths) -> Text {
  "{number / 10_000}.{(number % 10_000).zero_pad(4)}".without_trailing_zeros()
}

Threshold is Shown {
  fn text(self) -> Text { @limits().join(",") }
}

pub Threshold is FromText {
  misfit = "must be up to one each of a percentage, a time and a number of spreads, "
    + "as in 2.5%,20ms,3sd, with at most four decimals before % or sd"

  fn read(word: Str) -> Threshold? {
    var share: TenThousandths? = none, time: Nanos? = none, spreads: TenThousandths? = none
    for limit in word.split(',') {
      if limit.strip_suffix("%") is some(number) {
        if share is not none { return none }
        share = try nanos.parse_scaled(number, one_percent)
      } else if limit.strip_suffix("sd") is some(number) {
        if spreads is not none { return none }
        spreads = try nanos.parse_scaled(number, one_spread)
      } else {
        if time is not none { return none }
        time = try nanos.parse(limit)
      }
    }

    Threshold { share, time, spreads }
  }
}

// A task's or a handler's total by each clock, and its spread if the run measured that.
pub data Usage { tally: Tally, spread: Nanos? = none }

fn Usage.sampled(self, sampler: Sampler) -> Charge {
  if sampler is :tick { @tally.tick } else { @tally.random }
}

pub fn Usage.error(self, sampler: Sampler) -> Int { @sampled(sampler) - @tally.exact }

// `account` is a position in the usages that were ranked.
pub data Finding { account: Size, exact: Nanos, sampled: Charge }

pub fn Finding.error(self) -> Int { @sampled - @exact }

// The flagged accounts. Each list has the largest error first, and ties in the order given.
pub data Ranking { overcharged: List<Finding>, escaped: List<Finding> }

pub fn rank(usages: [Usage], sampler: Sampler, threshold: Threshold) -> Ranking {
  proved require every usage in usages { threshold.can_judge(usage) }

  claim every found in result.overcharged + result.escaped {
    is_true_of(found, usages, sampler) and is_over(usages[found.account], sampler, threshold)
  }

  // Nobody whose error is over the threshold is left out.
  claim every account, usage in usages {
    found = Finding { account, exact: usage.tally.exact, sampled: charged(usage.tally, sampler) }
    not is_over(usage, sampler, threshold)
      or result.overcharged.has(found)
      or result.escaped.has(found)
  }

  claim is_in_rank_order(result.overcharged) and is_in_rank_order(result.escaped)

  // Nobody is listed twice, whether in one list or in both.
  claim is_each_account_once(result.overcharged + result.escaped)

  // Whatever the threshold, an account that was charged correctly isn't accused.
  claim every found in result.overcharged { found.sampled > found.exact }
  claim every found in result.escaped { found.sampled < found.exact }

  findings = List.filled_by(usages.size, account => {
    usage = usages[account]
    Finding { account, exact: usage.tally.exact, sampled: usage.sampled(sampler) }
  })

  verdicts = usages.map(usage => threshold.judge(usage, sampler))
  flagged = findings.filter(found => verdicts[found.account] is :over)
  Ranking {
    overcharged: flagged.filter(found => found.error() > 0).sorted_by(found => -found.error()),
    escaped: flagged.filter(found => found.error() < 0).sorted_by(found => found.error()),
  }
}

pub type Verdict = over | unsure | within

// An error can't be compared with a spread that wasn't measured.
pub spec fn Threshold.can_judge(self, usage: Usage) -> Bool {
  @spreads is none or usage.spread is not none
}

pub fn Threshold.judge(self, usage: Usage, sampler: Sampler) -> Verdict {
  proved require @can_judge(usage)

  claim (result is :over) == is_over(usage, sampler, self)
  claim (result is :unsure)
    == ((@share is not none or @time is not none)
      and is_over_share_and_time(usage, sampler, self)
      and not is_over_spreads(usage, sampler, self))

  error = i128(usage.error(sampler).abs())
  if @share is some(share) and error * (100 * one_percent) <= i128(usage.tally.exact) * share {
    return :within
  }

  if @time is some(time) and error <= time { return :within }
  spreads = @spreads else return :over
  if usage.spread is some(spread) and error * one_spread > i128(spread) * spreads { return :over }
  if @share is none and @time is none { :within } else { :unsure }
}

spec fn is_over(usage: Usage, sampler: Sampler, threshold: Threshold) -> Bool {
  is_over_share_and_time(usage, sampler, threshold) and is_over_spreads(usage, sampler, threshold)
}

// Here and below, a limit that the threshold doesn't have holds nobody back.
spec fn is_over_share_and_time(usage: Usage, sampler: Sampler, threshold: Threshold) -> Bool {
  error = error_size(usage.tally, sampler)
  if threshold.time is some(time) and error <= time { return false }
  share = threshold.share else return true
  error * 1_000_000 > usage.tally.exact * share
}

spec fn is_over_spreads(usage: Usage, sampler: Sampler, threshold: Threshold) -> Bool {
  spreads = threshold.spreads else return true
  usage.spread is some(spread) and error_size(usage.tally, sampler) * 10_000 > spread * spreads
}

spec fn error_size(tally: Tally, sampler: Sampler) -> Int {
  (charged(tally, sampler) - tally.exact).abs()
}

// The largest error comes first, and ties are in the order given.
spec fn is_in_rank_order(findings: [Finding]) -> Bool {
  every later in 0..findings.size {
    every earlier in 0..later { outranks(findings[earlier], findings[later]) }
  }
}

spec fn outranks(a: Finding, b: Finding) -> Bool {
  a_error = (a.sampled - a.exact).abs()
  b_error = (b.sampled - b.exact).abs()
  a_error > b_error or (a_error == b_error and a.account < b.account)
}

spec fn is_each_account_once(findings: [Finding]) -> Bool {
  every later in 0..findings.size {
    every earlier in 0..later { findings[earlier].account != findings[later].account }
  }
}

spec fn charged(tally: Tally, sampler: Sampler) -> Charge {
  match sampler {
    :tick => tally.tick
    :random => tally.random
  }
}

spec fn is_true_of(finding: Finding, usages: [Usage], sampler: Sampler) -> Bool {
  finding.account < usages.size
    and finding.exact == usages[finding.account].tally.exact
    and finding.sampled == charged(usages[finding.account].tally, sampler)
}
