// One simulated processor. Time jumps from each event to the next, so a tick costs nothing unless
// it ends a task's turn, and an idle stretch of any length is a single span.
import ./interrupts { Controller }
import ./nanos { Nanos }
import ./scenario { Scenario }
import ./scheduler { Scheduler }

// Who has the processor. The number is a position in the scenario's tasks or interrupts.
pub type Owner = idle | user(Size) | system(Size) | handler(Size)

pub fn Owner.task(self) -> Size? {
  match self {
    :user(task) | :system(task) => task
    :idle | :handler(_) => none
  }
}

// A stretch of time in which nothing changes. It starts where the one before it ended.
pub data Span { owner: Owner, end: Nanos, runnable: Size }

// Calls `on_span` with each span of the run, in order.
pub fn run<E>(scenario: Scenario, on_span: fn(Span) fails E) {
  var scheduler = Scheduler.new(scenario.tasks), controller = Controller.new(scenario.interrupts)
  var now: Nanos = 0, next_tick: Int = scenario.tick
  while now < scenario.duration {
    controller.raise_due(now)

    // Wakeups come first, so a task that wakes on a tick gets ahead of the one whose turn it ends.
    scheduler.wake(now)
    if next_tick < now { next_tick = now.round_up(scenario.tick) }
    if next_tick == now {
      scheduler.tick()
      next_tick += scenario.tick
    }

    controller.dispatch()
    span = run_span(edit controller, edit scheduler, now, next_tick, scenario.duration)
    on_span(span)
    now = span.end
  }
}

// Gives the processor to the innermost handler, or else to a task, from `start` to the next event.
fn run_span(
  edit controller: Controller,
  edit scheduler: Scheduler,
  start: Nanos,
  next_tick: Int,
  duration: Nanos,
) -> Span {
  claim result.end <= duration
  claim if (old controller).nested().last() is some(innermost) {
    result.owner == :handler(innermost.interrupt)
  } else {
    result.owner is not :handler(_)
  }

  // An interrupt owns just as much time as comes off its work, so none is paid for twice.
  claim every id: Size {
    owned = if result.owner == :handler(id) { result.end - start } else { 0 }
    controller.owed(id) == (old controller).owed(id) - owned
  }

  // No task gets anything done while a handler has the processor.
  claim if result.owner is :handler(_) { identical(scheduler, old scheduler) }

  runnable = scheduler.runnable()
  handler = controller.innermost()
  work = if handler is none { scheduler.dispatch() } else { none }
  var end = controller.next_raise(scheduler.next_wakeup(duration))
  if scheduler.needs_tick() { end = min(end, next_tick) }

  var owner = Owner.idle
  if handler is some(innermost) {
    owner = :handler(innermost.interrupt)
    end = min(end, start + innermost.left)
    controller.run(end - start)
  } else if work is some(doing) {
    owner = if doing.in_kernel { :system(doing.task) } else { :user(doing.task) }
    end = min(end, start + doing.left)
    scheduler.run(doing.task, end - start, end)
  }

  Span { owner, end, runnable }
}
