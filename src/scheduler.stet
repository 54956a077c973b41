// Takes each task through its steps, and decides which one has the processor.
import ./nanos { Nanos }
import ./run_queue { RunQueue }
import ./scenario { Task }
import ./timers { Timers }

// A stretch of work that a task is ready to do. `left` is the processor time that it still needs.
pub data Work { task: Size, in_kernel: Bool, left: Nanos }

pub type Scheduler { tasks: [Task], cursors: List<Cursor>, ready: RunQueue, sleepers: Timers }

// How far a task has got in its pattern.
type Cursor { pass_start: Nanos, next_step: Size = 0, in_kernel: Bool = false, left: Nanos = 0 }

type Next = run | sleep_until(Int) | exit

pub fn Scheduler.new(tasks: [Task]) -> Scheduler {
  var sleepers = Timers.new()
  for id, task in tasks {
    if task.from < task.until { sleepers.add(id, task.from) }
  }

  cursors = tasks.map(task => Cursor { pass_start: task.from })
  Scheduler { tasks, cursors, ready: RunQueue.new(), sleepers }
}

// The number of tasks that are running, interrupted or waiting for the processor.
pub fn Scheduler.runnable(self) -> Size { @ready.size }

pub fn Scheduler.next_wakeup(self, limit: Int) -> Int { @sleepers.next_time(limit) }

pub fn Scheduler.wake(edit self, now: Nanos) {
  claim every limit: Int { limit <= now or @next_wakeup(limit) > now }

  while @sleepers.pop_due(now) is some(id) {
    if @take_step(id, now) { @ready.add(id, @tasks[id].priority) }
  }
}

// Gives the processor to the most urgent task, or returns none if they're all asleep.
pub fn Scheduler.dispatch(edit self) -> Work? {
  task = try @ready.start_first()
  Work { task, in_kernel: @cursors[task].in_kernel, left: @cursors[task].left }
}

// Records that the task which `dispatch` chose ran for `elapsed`, up to `now`.
pub fn Scheduler.run(edit self, task: Size, elapsed: Nanos, now: Nanos) {
  @cursors[task].left -= elapsed
  if @cursors[task].left == 0 and not @take_step(task, now) { @ready.remove_first() }
}

// Whether a tick would change the order in which tasks run.
pub fn Scheduler.needs_tick(self) -> Bool { @ready.has_turn_to_end() }

pub fn Scheduler.tick(edit self) { @ready.end_turns() }

// Moves a task on to its next step, and returns whether that needs the processor.
fn Scheduler.take_step(edit self, id: Size, now: Nanos) -> Bool {
  match @cursors[id].advance(@tasks[id], now) {
    :run => return true
    :sleep_until(time) => @sleepers.add(id, time)
    :exit => {}
  }

  false
}

fn Cursor.advance(edit self, task: Task, now: Nanos) -> Next {
  if @next_step == task.steps.size {
    start = next_pass_start(task, @pass_start, now)
    if start >= task.until { return :exit }
    @pass_start = start
    @next_step = 0
    if start > now { return :sleep_until(start) }
  }

  step = task.steps[@next_step]
  @next_step += 1
  if step.activity is :sleep { return :sleep_until(now + step.length) }
  @in_kernel = step.activity is :kernel
  @left = step.length
  :run
}

// A periodic task that overruns misses those wakeups, and so stays in step with its period.
fn next_pass_start(task: Task, last_start: Nanos, now: Nanos) -> Int {
  period = task.period else return now
  elapsed = now - last_start
  last_start + if elapsed <= period { period } else { elapsed.round_up(period) }
}
