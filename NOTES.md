# Notes

## Open questions about the spec
- **What is the threshold measured in?** The spec doesn't say. Either a share of the task's exact
  time or a length of time is accepted, and the default is 5%.
- **Which scheduler runs the tasks, and on how many processors?** The spec doesn't say. There is one
  processor with fixed priorities, and equals take turns at each tick, as under Linux's `SCHED_RR`.

## Rules that must always hold
1. A task's adjusted user time and adjusted system time never go down from one reading to the next.
2. A task's adjusted user and system times add up to its exact running time.
3. Every nanosecond is charged exactly once: to one task, to one interrupt handler, or to idle.
4. While interrupts are nested, only the innermost handler is charged.
5. A task is flagged when its sampling error is more than the threshold, and never otherwise.
6. Catching up the load averages after an idle stretch takes logarithmic time, and gives what
   updating them every five seconds would have given, to far more places than are shown.
7. The same scenario and seed always give the same report.
