// A slow and plain version of the machine and its accounts, which takes one nanosecond at a time,
// and small scenarios to try it on.
import random
import ./clocks { Tally }
import ./machine { Owner }
import ./scenario { Activity, Interrupt, Scenario, Step, Task }

// Returns a short scenario with few priorities and small times, so that events often coincide.
pub fn small_scenario(seed: Int) -> Scenario {
  var rng = random.new(seed)
  var scenario = Scenario { duration: rng.between(1, 200), tick: rng.between(1, 8) }
  for id in 0..rng.below(6) {
    var steps = List<Step>()
    for _ in 0..rng.between(1, 3) {
      steps.push(Step { activity: Activity.all[rng.below(3)], length: rng.between(1, 6) })
    }

    scenario.tasks.push(Task {
      name: "task{id}",
      steps,
      period: if rng.chance(0.7) { rng.between(1, 30) } else { none },
      from: rng.below(12),
      until: rng.between(12, 300),
      priority: [0, 0, 1, 63][rng.below(4)],
    })
  }

  for id in 0..rng.below(5) {
    scenario.interrupts.push(Interrupt {
      name: "irq{id}",
      cost: rng.between(1, 6),
      period: rng.between(1, 50),
      from: rng.below(12),
      until: rng.between(12, 300),
      priority: [0, 1, 1, 63][rng.below(4)],
    })
  }

  scenario
}

pub fn stretched(take scenario: Scenario, factor: Int) -> Scenario {
  scenario.duration *= factor
  scenario.tick *= factor
  for edit task in scenario.tasks {
    if edit task.period is some(period) { period *= factor }
    task.from *= factor
    task.until *= factor
    for i in 0..task.steps.size { task.steps[i].length *= factor }
  }

  for edit interrupt in scenario.interrupts {
    interrupt.cost *= factor
    interrupt.period *= factor
    interrupt.from *= factor
    interrupt.until *= factor
  }

  scenario
}

// Writes a scenario as a user would.
pub fn file_of(scenario: Scenario) -> Text {
  var file = "duration {scenario.duration}ns\ntick {scenario.tick}ns\n"
  for task in scenario.tasks {
    file.add("task {task.name} from {task.from}ns until {task.until}ns priority {task.priority}")
    if task.period is some(period) { file.add(" every {period}ns") }
    for step in task.steps { file.add(" {step.activity.name} {step.length}ns") }
    file.add("\n")
  }

  for irq in scenario.interrupts {
    file.add("irq {irq.name} from {irq.from}ns until {irq.until}ns priority {irq.priority}")
    file.add(" every {irq.period}ns cost {irq.cost}ns\n")
  }

  file
}

// A time in which the number of runnable tasks stays the same.
pub data Stretch { seconds: u16, runnable: u8 }

pub data Instant { owner: Owner, runnable: Size }

// Returns what happens in each nanosecond of the run.
pub fn timeline(scenario: Scenario) -> List<Instant> {
  var tasks = TaskModel { states: scenario.tasks.map(_ => TaskState {}) }
  var handlers = HandlerModel { unserved: scenario.interrupts.map(_ => 0) }
  var instants = List<Instant>()
  for now in 0..scenario.duration {
    tasks.wake(scenario.tasks, now)
    if now > 0 and now % scenario.tick == 0 { tasks.rotate(scenario.tasks) }
    runnable = tasks.queue.size
    owner = handlers.step(scenario.interrupts, now) else tasks.step(scenario.tasks)
    instants.push(Instant { owner, runnable })
  }

  instants
}

// `script` has an item for each nanosecond that's left of the task's pass.
type TaskState { script: List<Activity> = [], has_run: Bool = false }
type TaskModel { states: List<TaskState>, queue: List<Size> = [] }

fn begins_pass(task: Task, now: Int) -> Bool {
  task.from <= now < task.until and (now - task.from) % (task.period else 1) == 0
}

fn TaskModel.wake(edit self, tasks: [Task], now: Int) {
  for id, task in tasks {
    edit state = @states[id]
    if state.script.is_empty() and begins_pass(task, now) {
      for step in task.steps { state.script.grow_by(step.length, step.activity) }
    }

    if state.script.first() is some(:user | :kernel) {
      @queue.push_unique(id)
    } else {
      @queue.retain(other => other != id)
      state.has_run = false
      if not state.script.is_empty() { _ = state.script.remove(0) }
    }
  }
}

fn TaskModel.rotate(edit self, tasks: [Task]) {
  for id in copy @queue {
    has_rival = @queue.any(other => other != id and tasks[other].priority == tasks[id].priority)
    if @states[id].has_run and has_rival {
      @queue.retain(other => other != id)
      @queue.push(id)
      @states[id].has_run = false
    }
  }
}

fn TaskModel.step(edit self, tasks: [Task]) -> Owner {
  id = @queue.min_by(other => -tasks[other].priority) else return :idle
  @states[id].has_run = true
  if @states[id].script.remove(0) is :user { :user(id) } else { :system(id) }
}

// `stack` has a handler's id for each nanosecond that it still needs, with the innermost last.
type HandlerModel { unserved: List<Int>, queue: List<Size> = [], stack: List<Size> = [] }

fn HandlerModel.step(edit self, interrupts: [Interrupt], now: Int) -> Owner? {
  for id, interrupt in interrupts {
    if interrupt.from <= now < interrupt.until and (now - interrupt.from) % interrupt.period == 0 {
      @unserved[id] += 1
      @queue.push_unique(id)
    }
  }

  if @queue.find_min_by(id => -interrupts[id].priority) is some(position) {
    id = @queue[position]
    if @stack.all(other => interrupts[other].priority < interrupts[id].priority) {
      @stack.grow_by(interrupts[id].cost, id)
      @unserved[id] -= 1
      _ = @queue.remove(position)
      if @unserved[id] > 0 { @queue.push(id) }
    }
  }

  :handler(try @stack.pop())
}

// Returns what `owner` has been charged by the end of `instants`, by looking at each nanosecond.
pub fn tally(instants: [Instant], owner: Owner, tick: Int, seed: Int) -> Tally {
  var sum = Tally {}
  for now, instant in instants {
    if instant.owner != owner { continue }
    var generator = random.stream(seed, now / tick)
    sum.exact += 1
    if (now + 1) % tick == 0 { sum.tick += tick }
    if now % tick == generator.below(tick) { sum.random += tick }
  }

  sum
}

// Returns the spread of the account that has all the time of `owners`, one tick period at a time.
pub fn spread(instants: [Instant], owners: [Owner], tick: Int) -> Int {
  var sum = 0
  for period in instants.chunks(tick) {
    time = period.count(instant => owners.has(instant.owner))
    sum += time * (tick - time)
  }

  sum.isqrt()
}

// Returns the load averages five seconds on, if that update finds this many runnable tasks.
pub fn updated_loads(take averages: [F64; 3], runnable: F64) -> [F64; 3] {
  for i, window in [60.0, 300.0, 900.0] {
    kept = F64(-5.0 / window).exp()
    averages[i] = averages[i] * kept + runnable * (1.0 - kept)
  }

  averages
}

// Returns the exact load averages at the end, if each instant lasts this many tenths of a second.
pub fn exact_loads(instants: [Instant], tenths: Int) -> [F64; 3] {
  counts = instants.flat_map(instant => List.filled(tenths, Int(instant.runnable)))
  var averages = [0.0; 3]
  for period in counts.chunks(50) {
    if period.size < 50 { continue }
    averages = updated_loads(averages, F64(period.sum()) / 50.0)
  }

  averages
}

// `tick` and `random` are the adjusted user and system times.
pub data Reading {
  task: Size,
  time: Int = 0,
  exact: Int = 0,
  tick: (Int, Int) = (0, 0),
  random: (Int, Int) = (0, 0),
  has_run: Bool = false,  // since the reading before
}

// Reads every task at every interval, and at the end.
pub fn readings(scenario: Scenario, seed: Int, interval: Int) -> List<Reading> {
  instants = timeline(scenario)
  var latest = List.filled_by(scenario.tasks.size, task => Reading { task })
  var all = List<Reading>()
  for time in 1..=scenario.duration {
    if time % interval != 0 and time != scenario.duration { continue }
    for edit reading in latest {
      user = tally(instants[..time], :user(reading.task), scenario.tick, seed)
      system = tally(instants[..time], :system(reading.task), scenario.tick, seed)
      exact = user.exact + system.exact
      reading = Reading {
        task: reading.task,
        time,
        exact,
        tick: adjust(reading.tick, user.tick, system.tick, exact),
        random: adjust(reading.random, user.random, system.random, exact),
        has_run: exact > reading.exact,
      }
    }

    all.extend(latest)
  }

  all
}

// Linux's steps, on a pair of user and system times.
fn adjust(previous: (Int, Int), sampled_user: Int, sampled_system: Int, exact: Int) -> (Int, Int) {
  var system = if sampled_system == 0 {
    0
  } else {
    exact * sampled_system / (sampled_user + sampled_system)
  }

  if system < previous.1 { system = previous.1 }
  if exact - system < previous.0 {
    (previous.0, exact - previous.0)
  } else {
    (exact - system, system)
  }
}
