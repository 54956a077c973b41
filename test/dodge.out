Simulated 1m with a tick every 1ms. Times are in milliseconds.

Overcharged under tick sampling by more than 5% and 3sd
rank  task        exact     sampled        error  of exact
   1  build  13,433.100  53,019.000  +39,585.900   +294.7%

Escaped tick sampling by more than 5% and 3sd
rank  task     exact  sampled    error  of exact
   1  dodger  39,977      438  -39,539    -98.9%

Errors against chance
account      verdict      spread      tick  random
task dodger  over     109.916392  -359.7sd  -0.9sd
task build   over     100.322117  +394.6sd  +1.1sd
task shell   within    18.441699    -2.4sd  +1.0sd
irq disk     within    47.700262    -0.0sd  +0.0sd
irq net      within    41.926841    -0.0sd  -0.8sd

Processor time by each clock
account           exact        tick      random
task dodger  39,977.000     438.000  39,880.000
task build   13,433.100  53,019.000  13,541.000
task shell    2,408.000   2,363.000   2,427.000
irq disk      2,369.210   2,368.000   2,371.000
irq net       1,812.690   1,812.000   1,781.000
idle              0.000       0.000       0.000
total        60,000.000  60,000.000  60,000.000

User and system time, with the sampled shares scaled to the exact total every 1s
task    by               user         system
dodger  exact   34,266.000000   5,711.000000
        tick         0.000000  39,977.000000
        random  34,249.101856   5,727.898144
build   exact   10,449.100000   2,984.000000
        tick    10,450.246942   2,982.853058
        random  10,437.164545   2,995.935455
shell   exact    1,806.000000     602.000000
        tick     1,823.068981     584.931019
        random   1,810.712815     597.287185

Load averages over 1, 5 and 15 minutes: 0.63 0.18 0.06
Exact load averages over 1, 5 and 15 minutes: 1.14 0.33 0.12
