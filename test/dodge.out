Simulated 1m with a tick every 1ms. Times are in milliseconds.

account           exact        tick      random
task dodger  39,977.000     438.000  39,880.000
task build   13,433.100  53,019.000  13,541.000
task shell    2,408.000   2,363.000   2,427.000
irq disk      2,369.210   2,368.000   2,371.000
irq net       1,812.690   1,812.000   1,781.000
idle              0.000       0.000       0.000
total        60,000.000  60,000.000  60,000.000
