// Finds the tasks and handlers that sampling overcharged, and those that escaped it.
import ./account { Account, Sampler }
import ./clocks { Charge, Tally }
import ./nanos { Nanos }

// Whose errors are ranked, by which clock, and how large they have to be.
pub data Rule { threshold: Threshold, sampler: Sampler = :tick, ranks_irqs: Bool = false }

// An error is flagged if it's over every one of these limits.
pub data Threshold {
  share: TenThousandths? = none,  // a percentage of the exact time
  time: Nanos? = none,
  spreads: TenThousandths? = none,
} where share is not none or time is not none or spreads is not none

pub type TenThousandths = Int where it >= 0
pub const one_percent = 10_000
pub const one_spread = 10_000

// Writes each limit as a user would.
pub fn Threshold.limits(self) -> List<Text> {
  var limits = List<Text>()
  if @share is some(share) { limits.push("{decimal(share)}%") }
  if @time is some(time) { limits.push(nanos.text(time)) }
  if @spreads is some(spreads) { limits.push("{decimal(spreads)}sd") }
  limits
}

fn decimal(number: TenThousandths) -> Text {
  "{number / 10_000}.{(number % 10_000).zero_pad(4)}".without_trailing_zeros()
}

Threshold is Shown {
  fn text(self) -> Text { @limits().join(",") }
}

pub Threshold is FromText {
  misfit = "must be up to one each of a percentage, a time and a number of spreads, "
    + "as in 2.5%,20ms,3sd, with at most four decimals before % or sd"

  fn read(word: Str) -> Threshold? {
    var share: TenThousandths? = none, time: Nanos? = none, spreads: TenThousandths? = none
    for limit in word.split(',') {
      if limit.strip_suffix("%") is some(number) {
        if share is not none { return none }
        share = try nanos.parse_scaled(number, one_percent)
      } else if limit.strip_suffix("sd") is some(number) {
        if spreads is not none { return none }
        spreads = try nanos.parse_scaled(number, one_spread)
      } else {
        if time is not none { return none }
        time = try nanos.parse(limit)
      }
    }

    Threshold { share, time, spreads }
  }
}

// The positions of the flagged accounts. Each list has the largest error first, and ties in the
// order given.
pub data Ranking { overcharged: List<Size>, escaped: List<Size> }

pub fn rank(accounts: [Account], rule: Rule) -> Ranking {
  proved require every account in accounts { rule.threshold.can_judge(account) }

  claim every id in result.overcharged + result.escaped {
    id < accounts.size and is_flagged(accounts[id], rule)
  }

  // Nobody whose error is over the threshold is left out.
  claim every id, account in accounts {
    not is_flagged(account, rule) or result.overcharged.has(id) or result.escaped.has(id)
  }

  claim is_in_rank_order(result.overcharged, accounts, rule.sampler)
  claim is_in_rank_order(result.escaped, accounts, rule.sampler)

  // Nobody is listed twice, whether in one list or in both.
  claim is_each_once(result.overcharged + result.escaped)

  // Whatever the threshold, an account that was charged correctly isn't accused.
  claim every id in result.overcharged {
    charged(accounts[id].tally, rule.sampler) > accounts[id].tally.exact
  }

  claim every id in result.escaped {
    charged(accounts[id].tally, rule.sampler) < accounts[id].tally.exact
  }

  flags = accounts.map(account => {
    (account.kind is :task or rule.ranks_irqs)
      and rule.threshold.judge(account, rule.sampler) is :over
  })

  errors = accounts.map(account => account.error(rule.sampler))
  flagged = List.filled_by(accounts.size, id => Size(id)).filter(id => flags[id])
  Ranking {
    overcharged: flagged.filter(id => errors[id] > 0).sorted_by(id => -errors[id]),
    escaped: flagged.filter(id => errors[id] < 0).sorted_by(id => errors[id]),
  }
}

pub type Verdict = over | unsure | within

// An error can't be compared with a spread that wasn't measured.
pub spec fn Threshold.can_judge(self, account: Account) -> Bool {
  @spreads is none or account.spread is not none
}

pub fn Threshold.judge(self, account: Account, sampler: Sampler) -> Verdict {
  proved require @can_judge(account)

  claim (result is :over) == is_over(account, sampler, self)
  claim (result is :unsure)
    == ((@share is not none or @time is not none)
      and is_over_share_and_time(account, sampler, self)
      and not is_over_spreads(account, sampler, self))

  error = i128(account.error(sampler).abs())
  if @share is some(share) and error * (100 * one_percent) <= i128(account.tally.exact) * share {
    return :within
  }

  if @time is some(time) and error <= time { return :within }
  spreads = @spreads else return :over
  if account.spread is some(spread) and error * one_spread > i128(spread) * spreads { return :over }
  if @share is none and @time is none { :within } else { :unsure }
}

spec fn is_flagged(account: Account, rule: Rule) -> Bool {
  if account.kind is :irq and not rule.ranks_irqs { return false }
  is_over(account, rule.sampler, rule.threshold)
}

spec fn is_over(account: Account, sampler: Sampler, threshold: Threshold) -> Bool {
  is_over_share_and_time(account, sampler, threshold)
    and is_over_spreads(account, sampler, threshold)
}

// Here and below, a limit that the threshold doesn't have holds nobody back.
spec fn is_over_share_and_time(account: Account, sampler: Sampler, threshold: Threshold) -> Bool {
  error = error_size(account.tally, sampler)
  if threshold.time is some(time) and error <= time { return false }
  share = threshold.share else return true
  error * 1_000_000 > account.tally.exact * share
}

spec fn is_over_spreads(account: Account, sampler: Sampler, threshold: Threshold) -> Bool {
  spreads = threshold.spreads else return true
  account.spread is some(spread) and error_size(account.tally, sampler) * 10_000 > spread * spreads
}

spec fn error_size(tally: Tally, sampler: Sampler) -> Int {
  (charged(tally, sampler) - tally.exact).abs()
}

// The largest error comes first, and ties are in the order given.
spec fn is_in_rank_order(ids: [Size], accounts: [Account], sampler: Sampler) -> Bool {
  every later in 0..ids.size {
    every earlier in 0..later { outranks(ids[earlier], ids[later], accounts, sampler) }
  }
}

spec fn outranks(a: Size, b: Size, accounts: [Account], sampler: Sampler) -> Bool {
  a_error = error_size(accounts[a].tally, sampler)
  b_error = error_size(accounts[b].tally, sampler)
  a_error > b_error or (a_error == b_error and a < b)
}

spec fn is_each_once(ids: [Size]) -> Bool {
  every later in 0..ids.size {
    every earlier in 0..later { ids[earlier] != ids[later] }
  }
}

spec fn charged(tally: Tally, sampler: Sampler) -> Charge {
  match sampler {
    :tick => tally.tick
    :random => tally.random
  }
}
