// Finds the tasks that sampling overcharged, and those that escaped it.
import ./clocks { Charge, Tally }
import ./nanos { Nanos }

pub type Sampler = tick | random

// The largest error that isn't flagged: a time, or millionths of the task's exact time.
pub type Threshold = time(Nanos) | share(Millionths)
pub type Millionths = Int where it >= 0
pub const one_percent = 10_000

Threshold is Shown {
  fn text(self) -> Text {
    match self {
      :time(time) => nanos.text(time)
      :share(share) => {
        percent = "{share / one_percent}.{(share % one_percent).zero_pad(4)}"
        "{percent.without_trailing_zeros()}%"
      }
    }
  }
}

pub Threshold is FromText {
  misfit = "must be a percentage with up to four decimals, such as 2.5%, or a time, such as 20ms"

  fn read(word: Str) -> Threshold? {
    percent = word.strip_suffix("%") else return :time(try nanos.parse(word))
    :share(try nanos.parse_scaled(percent, one_percent))
  }
}

pub data Finding { task: Size, exact: Nanos, sampled: Charge }

pub fn Finding.error(self) -> Int { @sampled - @exact }

// The flagged tasks. Each list has the largest error first, and ties in the file's order.
pub data Ranking { overcharged: List<Finding>, escaped: List<Finding> }

// `tallies` has each task's total.
pub fn rank(tallies: [Tally], sampler: Sampler, threshold: Threshold) -> Ranking {
  claim every found in result.overcharged {
    is_true_of(found, tallies, sampler)
      and is_over(found.sampled - found.exact, found.exact, threshold)
  }

  claim every found in result.escaped {
    is_true_of(found, tallies, sampler)
      and is_over(found.exact - found.sampled, found.exact, threshold)
  }

  // Nobody whose error is over the threshold is left out.
  claim every task, tally in tallies {
    found = Finding { task, exact: tally.exact, sampled: charged(tally, sampler) }
    (not is_over(found.sampled - found.exact, found.exact, threshold)
        or result.overcharged.has(found))
      and (not is_over(found.exact - found.sampled, found.exact, threshold)
        or result.escaped.has(found))
  }

  claim is_in_rank_order(result.overcharged) and is_in_rank_order(result.escaped)

  // No task is listed twice, whether in one list or in both.
  claim is_each_task_once(result.overcharged + result.escaped)

  // Whatever the threshold, a task that was charged correctly isn't accused.
  claim every found in result.overcharged { found.sampled > found.exact }
  claim every found in result.escaped { found.sampled < found.exact }

  findings = List.filled_by(tallies.size, task => {
    tally = tallies[task]
    Finding {
      task,
      exact: tally.exact,
      sampled: if sampler is :tick { tally.tick } else { tally.random },
    }
  })

  flagged = findings.filter(found => threshold.is_exceeded(found))
  Ranking {
    overcharged: flagged.filter(found => found.error() > 0).sorted_by(found => -found.error()),
    escaped: flagged.filter(found => found.error() < 0).sorted_by(found => found.error()),
  }
}

fn Threshold.is_exceeded(self, finding: Finding) -> Bool {
  error = finding.error().abs()
  match self {
    :time(time) => error > time
    :share(share) => i128(error) * (100 * one_percent) > i128(finding.exact) * share
  }
}

spec fn is_over(error: Int, exact: Int, threshold: Threshold) -> Bool {
  match threshold {
    :time(time) => error > time
    :share(millionths) => error * 1_000_000 > exact * millionths
  }
}

// The largest error comes first, and ties are in the file's order.
spec fn is_in_rank_order(findings: [Finding]) -> Bool {
  every later in 0..findings.size {
    every earlier in 0..later { outranks(findings[earlier], findings[later]) }
  }
}

spec fn outranks(a: Finding, b: Finding) -> Bool {
  a_error = (a.sampled - a.exact).abs()
  b_error = (b.sampled - b.exact).abs()
  a_error > b_error or (a_error == b_error and a.task < b.task)
}

spec fn is_each_task_once(findings: [Finding]) -> Bool {
  every later in 0..findings.size {
    every earlier in 0..later { findings[earlier].task != findings[later].task }
  }
}

spec fn charged(tally: Tally, sampler: Sampler) -> Charge {
  match sampler {
    :tick => tally.tick
    :random => tally.random
  }
}

spec fn is_true_of(finding: Finding, tallies: [Tally], sampler: Sampler) -> Bool {
  finding.task < tallies.size
    and finding.exact == tallies[finding.task].exact
    and finding.sampled == charged(tallies[finding.task], sampler)
}
