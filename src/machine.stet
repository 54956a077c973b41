// One simulated processor. Time jumps from each event to the next, so a tick costs nothing unless
// it ends a task's turn, and an idle stretch of any length is a single span.
import ./interrupts { Controller }
import ./nanos { Length, Nanos }
import ./scenario { Scenario }
import ./scheduler { Scheduler }

// Who has the processor. The number is a position in the scenario's tasks or interrupts.
pub type Owner = idle | user(Size) | system(Size) | handler(Size)

pub fn Owner.task(self) -> Size? {
  match self {
    :user(task) | :system(task) => task
    :idle | :handler(_) => none
  }
}

// A stretch of time in which nothing changes.
pub data Span { owner: Owner, start: Nanos, end: Nanos, runnable: Size }

pub type Machine {
  pub readonly now: Nanos,
  pub readonly duration: Length,
  tick: Length,
  next_tick: Int,
  scheduler: Scheduler,
  controller: Controller,
}
  claim @now <= @duration

pub fn Machine.new(scenario: Scenario) -> Machine {
  claim result.now == 0 and result.duration == scenario.duration

  Machine {
    now: 0,
    duration: scenario.duration,
    tick: scenario.tick,
    next_tick: scenario.tick,
    scheduler: Scheduler.new(scenario.tasks),
    controller: Controller.new(scenario.interrupts),
  }
}

// Simulates up to the next event, or returns none once the run is over. Without `inline` here and
// on the other functions that run for every span, a busy run takes about a tenth longer.
pub inline fn Machine.next_span(edit self) -> Span? {
  // The spans cover the whole run, with no gap and no overlap.
  claim @duration == old @duration
  claim if result is some(span) {
    span.start == old @now and span.start <= span.end and span.end == @now
  } else {
    @now == old @now and @now == @duration
  }

  claim if result is some(span) { last run_span returned ran and ran == span }

  if @now == @duration { return none }
  @controller.raise_due(@now)

  // Wakeups come first, so a task that wakes on a tick gets ahead of the one whose turn it ends.
  @scheduler.wake(@now)
  if @next_tick < @now { @next_tick = @now.round_up(@tick) }
  if @next_tick == @now {
    @scheduler.tick()
    @next_tick += @tick
  }

  @controller.dispatch()
  span = run_span(edit @controller, edit @scheduler, @now, @next_tick, @duration)
  @now = span.end
  span
}

// Gives the processor to the innermost handler, or else to a task, from `start` to the next event.
inline fn run_span(
  edit controller: Controller,
  edit scheduler: Scheduler,
  start: Nanos,
  next_tick: Int,
  duration: Nanos,
) -> Span {
  proved require start < duration and start < next_tick
  proved require controller.next_raise(duration) > start and scheduler.next_wakeup(duration) > start

  claim result.start == start and start <= result.end <= duration
  claim if (old controller).nested().last() is some(innermost) {
    result.owner == :handler(innermost.interrupt)
  } else {
    result.owner is not :handler(_)
  }

  // An interrupt owns just as much time as comes off its work, so none is paid for twice.
  claim every id: Size {
    owned = if result.owner == :handler(id) { result.end - start } else { 0 }
    controller.owed(id) == (old controller).owed(id) - owned
  }

  // No task gets anything done while a handler has the processor.
  claim if result.owner is :handler(_) { identical(scheduler, old scheduler) }

  runnable = scheduler.runnable()
  handler = controller.innermost()
  work = if handler is none { scheduler.dispatch() } else { none }
  var end = controller.next_raise(scheduler.next_wakeup(duration))
  if scheduler.needs_tick() { end = min(end, next_tick) }

  var owner = Owner.idle
  if handler is some(innermost) {
    owner = :handler(innermost.interrupt)
    end = min(end, start + innermost.left)
    controller.run(end - start)
  } else if work is some(doing) {
    owner = if doing.in_kernel { :system(doing.task) } else { :user(doing.task) }
    end = min(end, start + doing.left)
    scheduler.run(doing.task, end - start, end)
  }

  Span { owner, start, end, runnable }
}
