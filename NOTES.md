# Notes

## Open questions about the spec
None.

## Rules that must always hold
1. A task's adjusted user time and adjusted system time never go down from one reading to the next.
   Nor do its user and system columns in the history, in any unit.
2. A task's adjusted user and system times add up to its exact running time. In the history, each
   clock's two columns add up to the `exact` column, in any unit.
3. Every nanosecond is charged exactly once: to one task, to one interrupt handler, or to idle.
4. While interrupts are nested, only the innermost handler is charged.
5. A task, or a handler under `--rank-irqs`, is ranked once if its sampling error is over every
   limit of the threshold, and never otherwise. Its verdict always agrees.
6. Catching up the load averages, sampled or exact, after an idle stretch takes logarithmic time,
   and gives what updating them every five seconds would have, to far more places than are shown.
7. The same scenario and seed always give the same report.
8. No clock runs backward, and sampling never bills a task or a handler that hasn't run.
9. A spread depends only on how much exact time the task or handler had in each tick period, and
   never on the seed, the reading interval, or the pieces that the time came in.
10. Without `--unit`, or with `--unit 1ns`, the history has the run's own times, in nanoseconds.
11. The unit changes only how times are shown. The run, its samples, and the history's lines and
    their order are the same with any unit.
12. The exact loads depend only on how many tasks were runnable, and for how long, in each five
    seconds, and never on the seed or the reading interval.

## Other rules
- There is one processor with fixed priorities, as under Linux's `SCHED_RR`.
- A stretch has to be fast only if it has no events. A `sleep` step is an event, and a tick that
  ends no turn isn't. A long busy run may be slow.
- A sample charges a whole tick period to whoever it finds, which may be a handler or idle. Taking
  it costs no simulated time, so write an `irq` to model the tick's own cost.
- A tick samples the nanosecond before it. So a task that wakes on the tick isn't seen by that tick,
  and one that runs right up to it is. The load samples do the same.
- If a run ends partway through a tick period, that period has no tick sample, and has a random one
  only if it fell inside the run. So the sampled totals can differ from the duration by under a tick.
  That counts toward an error, so with `duration 1500us` a task that never stops is a third short.
- A task's turn ends at a tick if it has run since it reached the front of its queue, and another
  task of its priority is waiting. That holds even if it's preempted or interrupted at the time.
- A task that wakes goes behind the others of its priority, but ahead of one whose turn ends at the
  same moment. Tasks or interrupts that are due at the same moment queue in the file's order.
- A periodic task that overruns misses the wakeups that it ran through. A pass that has begun by
  `until` is finished. A task that goes straight from one pass to the next keeps its place.
- No interrupt is merged or dropped. One that can't preempt the running handler waits, and waiting
  interrupts of equal priority take turns.
- A handler's time is never part of a task's. Handlers are ranked only under `--rank-irqs`, as
  `irq NAME`, but have verdicts even without it. Idle is never ranked, and has no spread.
- The scaled system time is rounded down. A task gets user time for what it runs before a sample
  first finds it, even if it only runs in the kernel, and by rule 1 it keeps that time.
- Under `--unit`, `time` and `exact` are rounded down. A user or system time is its figure rounded
  down, or one unit either side of that, but never above its figure rounded up. So zero stays 0, and
  a clock's two times are just converted if both are whole units.
- Within that, the system time is rounded down and the user time is the rest of `exact`. If either
  would then fall below the task's previous line, it stands still, and the other is the rest.
- A task that has run since the last reading gets its line even if it ran for less than a unit, so
  lines can repeat. `--unit` without `--history` is a wrong option, even if it's `1ns`.
- A spread is the square root of the sum of x × (T − x) over the tick periods, rounded down to a
  nanosecond. T is the whole tick, even in a last, partial period, and x is the account's exact time
  in the period, user and kernel together. Errors are compared with that rounded spread, exactly.
- A threshold is one to three limits, joined by commas in any order: at most one percentage, one
  time and one number of spreads. Headings give them in that order. The default is `5%,3sd`.
- A percentage or a number of spreads has at most four decimals, apart from zeros at the end.
- The rankings go by the size of the error in time, whatever the threshold. In a tie, tasks come
  before handlers, and then the file's order decides.
- "Errors against chance" is shown if the threshold has an `sd` limit, and there's a task or a
  handler. The verdict is `over` if the ranked clock's error is over every limit, `unsure` if there
  are other limits and only the `sd` one isn't passed, and otherwise `within`.
- An error in spreads has one decimal, with halves rounded away from zero, and no commas. It keeps
  the error's sign, as in `-0.0sd`, and no error is `0.0sd`.
- A load has two decimals, with halves rounded up. An average never quite reaches a steady mean, so
  an exact load that climbs toward 0.125 shows 0.12, and one that falls toward it shows 0.13.
- A name is one word with no `#`, no control character and nothing that Unicode counts as white
  space, and no two tasks or interrupts share one. A comment can have any of those.
- A name with a control character is refused for that, even if it also has a space, or the character
  is both, as U+0085 is. The line and paragraph separators, U+2028 and U+2029, count as spaces.
- A line of a scenario ends at LF or a CR alone, and so does a comment. Any CRs just before an LF
  belong to that one line end.
