// The exact, tick-sampled and randomly sampled accounts of a run.
import ./clocks { Tally }
import ./machine { Owner }

pub data TaskTally { user: Tally = Tally {}, system: Tally = Tally {} }

pub fn TaskTally.total(self) -> Tally { @user.plus(@system) }

pub type Ledger {
  pub readonly tasks: List<TaskTally>,
  pub readonly handlers: List<Tally>,
  pub readonly idle: Tally,
  pub readonly total: Tally,
}
  // By each clock, the accounts add up to the time that has passed.
  claim @total.exact
    == @idle.exact
      + @handlers.sum(handler => handler.exact)
      + @tasks.sum(task => task.user.exact + task.system.exact)
  claim @total.tick
    == @idle.tick
      + @handlers.sum(handler => handler.tick)
      + @tasks.sum(task => task.user.tick + task.system.tick)
  claim @total.random
    == @idle.random
      + @handlers.sum(handler => handler.random)
      + @tasks.sum(task => task.user.random + task.system.random)

  // Sampling never bills a task for a mode that it hasn't run in.
  claim every task in @tasks { is_earned(task.user) and is_earned(task.system) }

  // Nor does it bill a handler that hasn't run.
  claim every handler in @handlers { is_earned(handler) }

spec fn is_earned(tally: Tally) -> Bool {
  tally.exact > 0 or (tally.tick == 0 and tally.random == 0)
}

pub fn Ledger.new(task_count: Size, interrupt_count: Size) -> Ledger {
  Ledger {
    tasks: List.filled(task_count, TaskTally {}),
    handlers: List.filled(interrupt_count, Tally {}),
    idle: Tally {},
    total: Tally {},
  }
}

// Charges `owner` for the time since the last charge, given what the clocks read now.
pub inline fn Ledger.charge(edit self, owner: Owner, now: Tally) {
  proved require now.exact > @total.exact

  claim @total == now

  // With the ledger's sums, this means that the owner gets all of the time.
  claim every other: Owner {
    other == owner or @account(other) == (old self).account(other)
  }

  elapsed = now.minus(@total)
  match owner {
    :idle => @idle = @idle.plus(elapsed)
    :user(task) => @tasks[task].user = @tasks[task].user.plus(elapsed)
    :system(task) => @tasks[task].system = @tasks[task].system.plus(elapsed)
    :handler(interrupt) => @handlers[interrupt] = @handlers[interrupt].plus(elapsed)
  }

  @total = now
}

pub fn Ledger.account(self, owner: Owner) -> Tally? {
  match owner {
    :idle => @idle
    :user(task) => @tasks.get(task)?.user
    :system(task) => @tasks.get(task)?.system
    :handler(interrupt) => @handlers.get(interrupt)
  }
}

test "each charge goes to its owner" {
  var ledger = Ledger.new(2, 1)
  ledger.charge(:user(1), Tally { exact: 9, tick: 0, random: 10 })
  ledger.charge(:handler(0), Tally { exact: 10, tick: 10, random: 10 })
  ledger.charge(:system(1), Tally { exact: 14, tick: 10, random: 10 })
  ledger.charge(:idle, Tally { exact: 30, tick: 30, random: 30 })

  expect ledger.tasks[0] == TaskTally {}
  expect ledger.tasks[1]
    == TaskTally { user: Tally { exact: 9, random: 10 }, system: Tally { exact: 4 } }
  expect ledger.handlers == [Tally { exact: 1, tick: 10 }]
  expect ledger.idle == Tally { exact: 16, tick: 20, random: 20 }
}
