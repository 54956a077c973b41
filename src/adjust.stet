// Scales a task's sampled user and system shares to its exact running time, as Linux does in
// cputime_adjust.
must not panic

import ./nanos { Count, Nanos }

// The user and system times that a task was last reported to have, in nanoseconds.
pub type Adjusted { pub readonly user: Nanos, pub readonly system: Nanos }
  claim @user + @system <= nanos.longest

// A user and a system time, in any one unit.
pub data Split { user: Count, system: Count }

// What sampling has charged a task. It can be more than the task ran for, or less.
pub data Sampled { user: u64, system: u64 }

pub fn Adjusted.new() -> Adjusted { Adjusted { user: 0, system: 0 } }

pub fn Adjusted.total(self) -> Nanos { @user + @system }

pub fn Adjusted.split(self) -> Split { Split { user: @user, system: @system } }

// Takes a new reading, given all that the task has been charged and has run so far.
pub fn Adjusted.update(edit self, sampled: Sampled, exact: Nanos) {
  require exact >= @user + @system

  claim @user >= old @user and @system >= old @system
  claim @user + @system == exact

  // Of all the splits that run neither time backward, none is nearer to the sampled one.
  claim every other in old @system..=exact - old @user {
    (@system - system_share(sampled, exact)).abs() <= (other - system_share(sampled, exact)).abs()
  }

  Split { user, system } = @split().grown_to(exact, system_share(sampled, exact))
  self = Adjusted { user, system }
}

// Splits a new total, with as near to `wanted_system` as it can. The wanted split can shift so far
// that one share would shrink. That share then stands still, and the other gets all of the new
// time.
pub fn Split.grown_to(self, total: Count, wanted_system: Count) -> Split {
  require total >= @user + @system

  system = wanted_system.clamp(@system, total - @user)
  Split { user: total - system, system }
}

// Returns the part of `exact` that the samples say was spent in the kernel, rounded down. A task
// that was never sampled is taken to have run in user mode.
fn system_share(sampled: Sampled, exact: Nanos) -> Nanos {
  claim if sampled.system == 0 {
    result == 0
  } else {
    result * (sampled.user + sampled.system)
      <= exact * sampled.system
      < (result + 1) * (sampled.user + sampled.system)
  }

  if sampled.system == 0 { return 0 }

  // In nanoseconds, this product outgrows 64 bits after about four seconds.
  Int(i128(exact) * sampled.system / (i128(sampled.user) + sampled.system))
}
