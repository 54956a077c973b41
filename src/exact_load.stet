// Load averages that take no samples. Each update uses the mean number of runnable tasks over the
// five seconds just ended, weighted by time.
import ./decay { Level, catch_up, one_task, update_period }
import ./nanos { Nanos }

part proofs/exact_load

// The nanoseconds that tasks were runnable for, added up over the tasks.
type Demand = Int where it >= 0

pub type ExactLoad {
  pub readonly now: Nanos = 0,
  next_update: Int = update_period,
  demand: Demand = 0,  // since the last update
  ended: Streak = Streak {},
}
  claim @next_update % update_period == 0 and @next_update - update_period <= @now < @next_update

pub fn ExactLoad.new() -> ExactLoad { ExactLoad {} }

// Makes all of the updates that are due by `now`. The count has been `runnable` since the last
// call.
pub fn ExactLoad.advance(edit self, now: Nanos, runnable: Size) {
  proved require now >= @now

  claim @now == now

  // Time counts toward its own five seconds, and the averages get only their total, as they end.
  // By `pieces_do_not_matter`, a longer call does the same for each five seconds in turn.
  claim {
    total = old @demand + runnable * (now - old @now)
    (if now < old @next_update { @demand == total and @ended == old @ended })
      and if now == old @next_update {
        @demand == 0 and @ended == (old @ended).followed_by(total, 1)
      }
  }

  // However many updates are due, each average catches up at most twice.
  claim catch_up.calls.size <= 6
  claim never uses decay.scale except [catch_up]

  if now >= @next_update {
    full_periods = (now - @next_update) / update_period
    @ended = @ended
      .followed_by(@demand + runnable * (@next_update - @now), 1)
      .followed_by(runnable * update_period, full_periods)
    @now = @next_update + full_periods * update_period
    @next_update = @now + update_period
    @demand = 0
  }

  @demand += runnable * (now - @now)
  @now = now
}

pub fn ExactLoad.figures(self) -> List<Text> { decay.figures(@ended.levels()) }

// The latest five-second periods that all had the same demand, and the averages before them. A
// streak is always caught up in one go, so not even the rounding depends on where events fell.
type Streak { before: [Level; 3] = [0; 3], demand: Demand = 0, periods: Size = 0 }

fn Streak.followed_by(self, demand: Demand, periods: Size) -> Streak {
  if periods == 0 or demand == @demand { return Streak { ..self, periods: @periods + periods } }
  Streak { before: @levels(), demand, periods }
}

// Returns the averages at the end of the streak.
fn Streak.levels(self) -> [Level; 3] {
  // An average never overshoots the mean count, or moves away from it.
  claim every i in 0..3 {
    count = @demand * one_task / update_period
    min(@before[i], count) <= result[i] <= max(@before[i], count)
  }

  claim catch_up.calls.size <= 3
  claim never uses decay.scale except [catch_up]

  mean = Int(i128(@demand) * one_task / update_period)
  var levels = @before
  for i, rate in decay.rates {
    // A true average never quite reaches the mean, so this stops one bit short. Otherwise one that
    // climbs toward 0.125 would get there, and be shown as 0.13.
    target = mean + (levels[i] - mean).sign()
    levels[i] = catch_up(levels[i], target, rate, u64(@periods))
  }

  levels
}
