// One task or handler, as a report sees it.
import ./clocks { Charge, Tally }
import ./nanos { Nanos }

pub type Kind = task | irq
pub type Sampler = tick | random

// `tally` is its total by each clock, and it has a spread if the run measured those.
pub data Account { kind: Kind, name: Str, tally: Tally, spread: Nanos? = none }

// Returns the name with its kind, as in "irq disk".
pub fn Account.full_name(self) -> Text { "{@kind.name} {@name}" }

pub fn Account.sampled(self, sampler: Sampler) -> Charge {
  if sampler is :tick { @tally.tick } else { @tally.random }
}

// Returns how much too much the sampler charged, which is negative if the account escaped.
pub fn Account.error(self, sampler: Sampler) -> Int { @sampled(sampler) - @tally.exact }
