# Notes

## Open questions about the spec
- **What is the threshold measured in?** The spec doesn't say. Either a share of the task's exact
  time or a length of time is accepted, and the default is 5%.
- **Which scheduler runs the tasks, and on how many processors?** The spec doesn't say. There is one
  processor with fixed priorities, and equals take turns at each tick, as under Linux's `SCHED_RR`.
- **Should a task that only runs in the kernel ever be shown with user time?** It is, as under
  Linux, for what it runs before a sample first finds it, and rule 1 means that it keeps that time.
  `task k every 1ms kernel 900us` is all user time by the tick. The alternative is to split
  unsampled time by the exact account, which would hide this error of sampling.
- **Should the last, partial tick period count toward an error?** It does, so with `duration 1500us`
  a task that never stops is flagged as having escaped by a third. The alternatives are to rank only
  whole periods, or to refuse such a duration.
- **Do long busy runs have to be fast?** The spec asks that only of idle stretches. Every step, turn
  and reading is simulated, so a busy century takes minutes, and far longer if its steps are short
  or equals take turns. The alternative is to skip ahead over patterns that repeat.

## Rules that must always hold
1. A task's adjusted user time and adjusted system time never go down from one reading to the next.
2. A task's adjusted user and system times add up to its exact running time.
3. Every nanosecond is charged exactly once: to one task, to one interrupt handler, or to idle.
4. While interrupts are nested, only the innermost handler is charged.
5. A task is flagged when its sampling error is more than the threshold, and never otherwise.
6. Catching up the load averages after an idle stretch takes logarithmic time, and gives what
   updating them every five seconds would have given, to far more places than are shown.
7. The same scenario and seed always give the same report.
8. No clock runs backward, and sampling never bills a task that hasn't run.
9. A ranking lists a task at most once.

## Other rules
- A sample charges a whole tick period to whoever it finds, which may be a handler or idle. Taking
  it costs no simulated time, so write an `irq` to model the tick's own cost.
- A tick samples the nanosecond before it. So a task that wakes on the tick isn't seen by that tick,
  and one that runs right up to it is. The load samples do the same.
- If a run ends partway through a tick period, that period has no tick sample, and has a random one
  only if it fell inside the run. So the sampled totals can differ from the duration by under a tick.
- A task's turn ends at a tick if it has run since it reached the front of its queue, and another
  task of its priority is waiting. That holds even if it's preempted or interrupted at the time.
- A task that wakes goes behind the others of its priority, but ahead of one whose turn ends at the
  same moment. Tasks or interrupts that are due at the same moment queue in the file's order.
- A periodic task that overruns misses the wakeups that it ran through. A pass that has begun by
  `until` is finished. A task that goes straight from one pass to the next keeps its place.
- No interrupt is merged or dropped. One that can't preempt the running handler waits, and waiting
  interrupts of equal priority take turns.
- A handler's time is never part of a task's. Handlers and idle have accounts, but aren't ranked.
- The scaled system time is rounded down, and a task that was never sampled gets user time.
- Tasks are ranked by the size of the error in time, even when the threshold is a percentage. Ties
  are in the file's order. A percentage has at most four decimals, apart from zeros at the end.
- The load counts tasks that are running, interrupted or waiting for the processor.
- A name is one word with no `#` or control character, and no two tasks or interrupts share one.
- A line of a scenario ends at LF, CR LF or a CR alone, and so does a comment.
