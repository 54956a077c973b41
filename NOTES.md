# Notes

## Open questions about the spec
None.

## Rules that must always hold
1. A task's adjusted user and system times never go down from one reading to the next, and always
   add up to its exact running time. So do each clock's two columns in the history, in any unit.
2. Every nanosecond is charged exactly once: to one task, to one interrupt handler, or to idle.
   While interrupts are nested, only the innermost handler is charged.
3. No clock runs backward, and sampling never bills a task or a handler that hasn't run.
4. A task, or a handler under `--rank-irqs`, is ranked once if its sampling error is over every
   limit of the threshold, and never otherwise. Its verdict always agrees.
5. Catching up the load averages, sampled or exact, after an idle stretch takes logarithmic time,
   and gives what updating them every five seconds would have, to far more places than are shown.
6. The same scenario, seed and options always give the same output.
7. A spread depends only on the account's exact time in each tick period, and the exact loads only
   on the time that tasks were runnable in each five seconds. Neither depends on the seed, the
   reading interval, or the pieces that the time came in.
8. The unit changes only how the history's times are shown, and `1ns` shows the run's own times. The
   run, its samples, and the history's lines and their order are the same with any unit.

## Other rules
README.md gives the main ones. These are the finer points.

### Scenarios
- A line ends at LF or a CR alone, and so does a comment. Any CRs just before an LF belong to that
  one line end.
- A name has no `#`, no control character and nothing that Unicode counts as white space, though a
  comment can have any of those. No two tasks or interrupts share a name. One with a control
  character is refused for that, even if it also has a space, or the character is both, as U+0085
  is. The line and paragraph separators, U+2028 and U+2029, are refused as spaces.

### Who runs
- Priorities are fixed, as under Linux's `SCHED_RR`. A task's turn ends at a tick if it has run since
  it reached the front of its queue, and another task of its priority is waiting. That holds even if
  it's preempted or interrupted at the time.
- A task that wakes goes behind the others of its priority, but ahead of one whose turn ends at the
  same moment. Tasks or interrupts that are due at the same moment queue in the file's order.
- A periodic task that overruns misses the wakeups that it ran through. A pass that has begun by
  `until` is finished. A task that goes straight from one pass to the next keeps its place.
- No interrupt is merged or dropped. One that can't preempt the running handler waits, and waiting
  interrupts of equal priority take turns.

### Samples
- Taking a sample costs no simulated time, so write an `irq` to model the tick's own cost.
- A tick samples the nanosecond before it. So a task that wakes on the tick isn't seen by that tick,
  and one that runs right up to it is. The load samples do the same.
- If a run ends partway through a tick period, that period has no tick sample, and has a random one
  only if it fell inside the run. So the sampled totals can differ from the duration by under a tick.
  That counts toward an error, so with `duration 1500us` a task that never stops is a third short.

### Figures
- Idle is never ranked, and has no spread. With no task or handler, there's no "Errors against
  chance".
- In a spread, a task's user and kernel time count together, and T is the whole tick even in a last,
  partial period. Errors are compared with the rounded spread, exactly.
- A threshold's percentage or number of spreads has at most four decimals, apart from zeros at the
  end. Headings give the percentage, then the time, then the spreads.
- An error in spreads has one decimal, with halves rounded away from zero, and no commas. It keeps
  the error's sign, as in `-0.0sd`, and no error is `0.0sd`.
- When the samples are scaled to a task's exact time, the system time is rounded down.
- Under `--unit`, the system time is rounded down and the user time is the rest of `exact`. If either
  would then fall below the task's previous line, it stands still, and the other is the rest. Neither
  is ever above its own figure rounded up.
- A load has two decimals, with halves rounded up. An average never quite reaches a steady mean, so
  an exact load that climbs toward 0.125 shows 0.12, and one that falls toward it shows 0.13.
