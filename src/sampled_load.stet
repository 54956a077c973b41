// Load averages from samples. Each update uses the number of runnable tasks at that moment.
import ./decay { Level, catch_up, one_task, update_period }
import ./nanos { Nanos }

pub type SampledLoad { levels: [Level; 3] = [0; 3], next_update: Int = update_period }
  claim @next_update >= update_period and @next_update % update_period == 0

pub fn SampledLoad.new() -> SampledLoad { SampledLoad {} }

// Makes all of the updates that are due by `now`. The count has been `runnable` since the last
// call.
pub fn SampledLoad.advance(edit self, now: Nanos, runnable: Size) {
  // Each update is made once, and counts toward each average.
  claim @updates_made() == max((old self).updates_made(), now / update_period)
  claim every i in 0..3 {
    due = @updates_made() - (old self).updates_made()
    if due == 0 {
      @levels[i] == (old @levels)[i]
    } else {
      @levels[i] == catch_up((old @levels)[i], runnable * one_task, decay.rates[i], u64(due))
    }
  }

  // However many are due, each average catches up in one go.
  claim catch_up.calls.size <= 3
  claim never uses decay.scale except [catch_up]

  if now < @next_update { return }

  updates = (now - @next_update) / update_period + 1
  @next_update += updates * update_period
  for i, rate in decay.rates {
    @levels[i] = catch_up(@levels[i], runnable * one_task, rate, u64(updates))
  }
}

spec fn SampledLoad.updates_made(self) -> Int { @next_update / update_period - 1 }

pub spec fn SampledLoad.is_up_to(self, now: Int) -> Bool { @updates_made() == now / update_period }

pub fn SampledLoad.figures(self) -> List<Text> { decay.figures(@levels) }
