# The dodger wakes just after each tick, and is asleep again before the next.
duration 60s
tick 1ms

task dodger every 1ms priority 1 user 600us kernel 100us
task build user 7ms kernel 2ms
task shell every 99.7ms priority 2 user 3ms kernel 1ms

irq disk every 1013us cost 40us
irq net every 331us cost 10us priority 1
