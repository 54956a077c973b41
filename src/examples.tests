// Reports and histories that the owner gave as examples, from the real main on a simulated machine.
// Each is compared whole. Refusals, and tests that look at part of the output, go in main.tests.
import server/scenarios { CommandResult, run_command }
import ./helpers { history_of }
import ./main as cputime

fn expect_output(arguments: Str, input: Str, stdout: Str) {
  scenarios.run(cputime.main, autostart: false, () => {
    expect run_command(arguments, input: input) == CommandResult { stdout }
  })
}

fn expect_report(arguments: Str, input: Str, report: Str) {
  expect_output(arguments, input, "{report}\n")
}

// The rows have spaces in place of tabs.
fn expect_history(arguments: Str, input: Str, rows: Str) {
  expect_output("--history {arguments}", input, history_of(rows.lines()))
}

// ---- Reports: rankings and verdicts ----

const rhythms = """
  duration 4s
  tick 4ms
  task dodger every 4ms priority 1 user 2ms kernel 400us
  task build user 7ms kernel 2ms
  task shell every 97.3ms priority 2 user 300us
  irq timer every 4ms from 3950us cost 30us
  """

test "a dodger is over, and a light handler is unsure" with scenarios {
  expected = """
    Simulated 4s with a tick every 4ms. Times are in milliseconds.

    Overcharged under tick sampling by more than 5% and 3sd
    rank  task       exact    sampled       error  of exact
       1  build  1,557.400  3,988.000  +2,430.600   +156.1%

    Escaped tick sampling by more than 5% and 3sd
    rank  task    exact  sampled   error  of exact
       1  dodger  2,400        0  -2,400   -100.0%

    Errors against chance
    account      verdict     spread     tick  random
    task dodger  over     61.967733  -38.7sd  +0.5sd
    task build   over     61.648816  +39.4sd  -0.4sd
    task shell   within    6.834661   -0.1sd  +0.5sd
    irq timer    unsure   10.913294   -2.7sd  -0.9sd

    Processor time by each clock
    account          exact       tick     random
    task dodger  2,400.000      0.000  2,432.000
    task build   1,557.400  3,988.000  1,532.000
    task shell      12.600     12.000     16.000
    irq timer       30.000      0.000     20.000
    idle             0.000      0.000      0.000
    total        4,000.000  4,000.000  4,000.000

    User and system time, with the sampled shares scaled to the exact total every 1s
    task    by              user      system
    dodger  exact   2,000.000000  400.000000
            tick    2,400.000000    0.000000
            random  1,930.263158  469.736842
    build   exact   1,211.400000  346.000000
            tick    1,212.178937  345.221063
            random  1,248.359792  309.040208
    shell   exact      12.600000    0.000000
            tick       12.600000    0.000000
            random     12.600000    0.000000

    Load averages over 1, 5 and 15 minutes: 0.00 0.00 0.00
    Exact load averages over 1, 5 and 15 minutes: 0.00 0.00 0.00
    """

  expect_report("", rhythms, expected)
}

test "the verdict is about the clock that's ranked" with scenarios {
  expected = """
    Simulated 4s with a tick every 4ms. Times are in milliseconds.

    Overcharged under random sampling by more than 5% and 1.5sd
    rank  task    exact  sampled    error  of exact
       1  shell  12.600   28.000  +15.400   +122.2%

    Escaped random sampling by more than 5% and 1.5sd: nobody

    Errors against chance
    account      verdict     spread     tick  random
    task dodger  within   61.967733  -38.7sd  -0.5sd
    task build   within   61.648816  +39.4sd  +0.5sd
    task shell   over      6.834661   -0.1sd  +2.3sd
    irq timer    unsure   10.913294   -2.7sd  -1.3sd

    Processor time by each clock
    account          exact       tick     random
    task dodger  2,400.000      0.000  2,368.000
    task build   1,557.400  3,988.000  1,588.000
    task shell      12.600     12.000     28.000
    irq timer       30.000      0.000     16.000
    idle             0.000      0.000      0.000
    total        4,000.000  4,000.000  4,000.000

    User and system time, with the sampled shares scaled to the exact total every 1s
    task    by              user      system
    dodger  exact   2,000.000000  400.000000
            tick    2,400.000000    0.000000
            random  1,941.891892  458.108108
    build   exact   1,211.400000  346.000000
            tick    1,212.178937  345.221063
            random  1,239.643325  317.756675
    shell   exact      12.600000    0.000000
            tick       12.600000    0.000000
            random     12.600000    0.000000

    Load averages over 1, 5 and 15 minutes: 0.00 0.00 0.00
    Exact load averages over 1, 5 and 15 minutes: 0.00 0.00 0.00
    """

  expect_report("-t 1.50sd,5% --rank-by random --seed 17", rhythms, expected)
}

test "a limit in spreads alone leaves nobody unsure" with scenarios {
  input = """
    duration 40ms
    tick 10ms
    task a until 1ms user 2ms kernel 1ms sleep 1ms user 25ms
    task late from 1s user 1ms
    irq outer every 1s from 2ms cost 3ms
    irq inner every 1s from 3ms cost 1ms priority 1
    """

  expected = """
    Simulated 40ms with a tick every 10ms. Times are in milliseconds.

    Overcharged under tick sampling by more than 0.3sd: nobody

    Escaped tick sampling by more than 0.3sd: nobody

    Errors against chance
    account    verdict    spread    tick  random
    task a     within   6.782329  +0.3sd  +0.3sd
    task late  within   0.000000   0.0sd   0.0sd
    irq outer  over     4.582575  -0.7sd  -0.7sd
    irq inner  over     3.000000  -0.3sd  -0.3sd

    Processor time by each clock
    account    exact  tick  random
    task a        28    30      30
    task late      0     0       0
    irq outer      3     0       0
    irq inner      1     0       0
    idle           8    10      10
    total         40    40      40

    User and system time, with the sampled shares scaled to the exact total every 1s
    task  by      user  system
    a     exact     27       1
          tick      28       0
          random    28       0
    late  exact      0       0
          tick       0       0
          random     0       0

    Load averages over 1, 5 and 15 minutes: 0.00 0.00 0.00
    Exact load averages over 1, 5 and 15 minutes: 0.00 0.00 0.00
    """

  expect_report("-t 0.3sd", input, expected)
}

test "an error of exactly one spread, in a partial period" with scenarios {
  input = """
    duration 1500us
    task busy user 1ms
    """

  expected = """
    Simulated 1500us with a tick every 1ms. Times are in milliseconds.

    Overcharged under tick sampling by more than 30% and 499us and 1sd: nobody

    Escaped tick sampling by more than 30% and 499us and 1sd: nobody

    Errors against chance
    account    verdict  spread    tick  random
    task busy  unsure    0.500  -1.0sd  +1.0sd

    Processor time by each clock
    account    exact   tick  random
    task busy  1.500  1.000   2.000
    idle       0.000  0.000   0.000
    total      1.500  1.000   2.000

    User and system time, with the sampled shares scaled to the exact total every 1s
    task  by       user  system
    busy  exact   1.500   0.000
          tick    1.500   0.000
          random  1.500   0.000

    Load averages over 1, 5 and 15 minutes: 0.00 0.00 0.00
    Exact load averages over 1, 5 and 15 minutes: 0.00 0.00 0.00
    """

  expect_report("-t 1sd,499us,30%", input, expected)
}

test "handlers are ranked among the tasks, and after them in a tie" with scenarios {
  input = """
    duration 100ms
    irq early every 1ms cost 200us
    irq timer every 1ms from 900us cost 100us
    task twin every 1ms from 200us user 200us
    task small every 1ms from 400us user 50us
    task big every 1ms from 500us user 300us
    """

  expected = """
    Simulated 100ms with a tick every 1ms. Times are in milliseconds.

    Overcharged under tick sampling by more than 50% and 5ms
    rank  task       exact  sampled  error  of exact
       1  irq timer     10      100    +90   +900.0%

    Escaped tick sampling by more than 50% and 5ms
    rank  task       exact  sampled  error  of exact
       1  big           30        0    -30   -100.0%
       2  twin          20        0    -20   -100.0%
       3  irq early     20        0    -20   -100.0%

    Processor time by each clock
    account     exact  tick  random
    task twin      20     0      23
    task small      5     0       7
    task big       30     0      31
    irq early      20     0      18
    irq timer      10   100       9
    idle           15     0      12
    total         100   100     100

    User and system time, with the sampled shares scaled to the exact total every 1s
    task   by      user  system
    twin   exact     20       0
           tick      20       0
           random    20       0
    small  exact      5       0
           tick       5       0
           random     5       0
    big    exact     30       0
           tick      30       0
           random    30       0

    Load averages over 1, 5 and 15 minutes: 0.00 0.00 0.00
    Exact load averages over 1, 5 and 15 minutes: 0.00 0.00 0.00
    """

  expect_report("--rank-irqs -t 5ms,50%", input, expected)
}

// ---- Reports: accounts and splits ----

test "waiting interrupts are all served, in a report with no tasks" with scenarios {
  input = """
    duration 6ms
    irq x every 500us until 1500us cost 2ms
    irq y every 1s from 1500us cost 1ms
    """

  expected = """
    Simulated 6ms with a tick every 1ms. Times are in milliseconds.

    Overcharged under tick sampling by more than 5%: nobody

    Escaped tick sampling by more than 5%: nobody

    Processor time by each clock
    account  exact  tick  random
    irq x        5     5       5
    irq y        1     1       1
    idle         0     0       0
    total        6     6       6

    Load averages over 1, 5 and 15 minutes: 0.00 0.00 0.00
    Exact load averages over 1, 5 and 15 minutes: 0.00 0.00 0.00
    """

  expect_report("-t 5%", input, expected)
}

test "a split that's read only once" with scenarios {
  input = """
    duration 60s
    task a every 1ms user 600us kernel 100us
    irq x every 1m from 59s cost 300us
    """

  expected = """
    Simulated 1m with a tick every 1ms. Times are in milliseconds.

    Overcharged under tick sampling by more than 5% and 3sd: nobody

    Escaped tick sampling by more than 5% and 3sd
    rank  task   exact  sampled    error  of exact
       1  a     42,000        1  -41,999   -100.0%

    Errors against chance
    account  verdict      spread      tick  random
    task a   over     112.249721  -374.2sd  -1.3sd
    irq x    unsure     0.458257    -0.7sd  -0.7sd

    Processor time by each clock
    account       exact        tick      random
    task a   42,000.000       1.000  41,850.000
    irq x         0.300       0.000       0.000
    idle     17,999.700  59,999.000  18,150.000
    total    60,000.000  60,000.000  60,000.000

    User and system time, with the sampled shares scaled to the exact total every 1m
    task  by               user         system
    a     exact   36,000.000000   6,000.000000
          tick         0.000000  42,000.000000
          random  36,088.888889   5,911.111111

    Load averages over 1, 5 and 15 minutes: 0.00 0.00 0.00
    Exact load averages over 1, 5 and 15 minutes: 0.44 0.13 0.05
    """

  expect_report("--interval 60s", input, expected)
}

// ---- Reports: loads ----

test "a busy task that the load samples never find" with scenarios {
  input = "duration 1h\ntask a every 100ms user 99ms\n"
  expected = """
    Simulated 1h with a tick every 1ms. Times are in milliseconds.

    Overcharged under tick sampling by more than 5% and 3sd: nobody

    Escaped tick sampling by more than 5% and 3sd: nobody

    Errors against chance
    account  verdict  spread   tick  random
    task a   within        0  0.0sd   0.0sd

    Processor time by each clock
    account      exact       tick     random
    task a   3,564,000  3,564,000  3,564,000
    idle        36,000     36,000     36,000
    total    3,600,000  3,600,000  3,600,000

    User and system time, with the sampled shares scaled to the exact total every 1s
    task  by           user  system
    a     exact   3,564,000       0
          tick    3,564,000       0
          random  3,564,000       0

    Load averages over 1, 5 and 15 minutes: 0.00 0.00 0.00
    Exact load averages over 1, 5 and 15 minutes: 0.99 0.99 0.97
    """

  expect_report("", input, expected)
}

test "a light task that the load samples always find" with scenarios {
  input = "duration 1h\ntask a every 1s from 990ms user 10ms\n"
  expected = """
    Simulated 1h with a tick every 1ms. Times are in milliseconds.

    Overcharged under tick sampling by more than 5% and 3sd: nobody

    Escaped tick sampling by more than 5% and 3sd: nobody

    Errors against chance
    account  verdict  spread   tick  random
    task a   within        0  0.0sd   0.0sd

    Processor time by each clock
    account      exact       tick     random
    task a      36,000     36,000     36,000
    idle     3,564,000  3,564,000  3,564,000
    total    3,600,000  3,600,000  3,600,000

    User and system time, with the sampled shares scaled to the exact total every 1s
    task  by        user  system
    a     exact   36,000       0
          tick    36,000       0
          random  36,000       0

    Load averages over 1, 5 and 15 minutes: 1.00 1.00 0.98
    Exact load averages over 1, 5 and 15 minutes: 0.01 0.01 0.01
    """

  expect_report("", input, expected)
}

test "exact loads count waiting and interrupted tasks, up to the last update" with scenarios {
  input = """
    duration 64s
    task a every 10s priority 2 user 2s sleep 1s kernel 1s
    task b every 10s priority 1 user 3s
    task late from 52s user 1s
    irq x every 10s from 1s cost 1s
    """

  expected = """
    Simulated 64s with a tick every 1ms. Times are in milliseconds.

    Overcharged under tick sampling by more than 5% and 3sd: nobody

    Escaped tick sampling by more than 5% and 3sd: nobody

    Errors against chance
    account    verdict  spread   tick  random
    task a     within        0  0.0sd   0.0sd
    task b     within        0  0.0sd   0.0sd
    task late  within        0  0.0sd   0.0sd
    irq x      within        0  0.0sd   0.0sd

    Processor time by each clock
    account     exact    tick  random
    task a     20,000  20,000  20,000
    task b     19,000  19,000  19,000
    task late   3,000   3,000   3,000
    irq x       7,000   7,000   7,000
    idle       15,000  15,000  15,000
    total      64,000  64,000  64,000

    User and system time, with the sampled shares scaled to the exact total every 2500ms
    task  by        user  system
    a     exact   14,000   6,000
          tick    14,000   6,000
          random  14,000   6,000
    b     exact   19,000       0
          tick    19,000       0
          random  19,000       0
    late  exact    3,000       0
          tick     3,000       0
          random   3,000       0

    Load averages over 1, 5 and 15 minutes: 0.76 0.21 0.08
    Exact load averages over 1, 5 and 15 minutes: 0.80 0.22 0.08
    """

  expect_report("--interval 2.5s", input, expected)
}

test "an exact load that climbs toward 0.125 shows 0.12" with scenarios {
  input = "duration 6h\ntask a every 1s user 125ms\n"
  expected = """
    Simulated 6h with a tick every 1ms. Times are in milliseconds.

    Overcharged under tick sampling by more than 5%: nobody

    Escaped tick sampling by more than 5%: nobody

    Processor time by each clock
    account       exact        tick      random
    task a    2,700,000   2,700,000   2,700,000
    idle     18,900,000  18,900,000  18,900,000
    total    21,600,000  21,600,000  21,600,000

    User and system time, with the sampled shares scaled to the exact total every 1s
    task  by           user  system
    a     exact   2,700,000       0
          tick    2,700,000       0
          random  2,700,000       0

    Load averages over 1, 5 and 15 minutes: 0.00 0.00 0.00
    Exact load averages over 1, 5 and 15 minutes: 0.12 0.12 0.12
    """

  expect_report("-t 5%", input, expected)
}

// ---- Reports: the longest times ----

test "a spread of years is exact" with scenarios {
  input = """
    duration 36500d
    tick 12000d
    task a from 1ns until 2ns user 20000d
    """

  expected = """
    Simulated 36500d with a tick every 12000d. Times are in milliseconds.

    Overcharged under tick sampling by more than 0.7sd: nobody

    Escaped tick sampling by more than 0.7sd
    rank  task              exact            sampled             error  of exact
       1  a     1,728,000,000,000  1,036,800,000,000  -691,200,000,000    -40.0%

    Errors against chance
    account  verdict                  spread    tick  random
    task a   over     488,752,207,156.141649  -1.4sd  +0.7sd

    Processor time by each clock
    account              exact               tick             random
    task a   1,728,000,000,000  1,036,800,000,000  2,073,600,000,000
    idle     1,425,600,000,000  2,073,600,000,000  1,036,800,000,000
    total    3,153,600,000,000  3,110,400,000,000  3,110,400,000,000

    User and system time, with the sampled shares scaled to the exact total every 36500d
    task  by                   user  system
    a     exact   1,728,000,000,000       0
          tick    1,728,000,000,000       0
          random  1,728,000,000,000       0

    Load averages over 1, 5 and 15 minutes: 0.00 0.00 0.00
    Exact load averages over 1, 5 and 15 minutes: 0.00 0.00 0.00
    """

  expect_report("-t 0.7sd --interval 36500d", input, expected)
}

test "a century of one task with a short tick" with scenarios {
  input = """
    duration 36500d
    tick 10us
    task a from 3us until 4us user 36000d
    irq timer every 1d from 9us cost 1us
    """

  expected = """
    Simulated 36500d with a tick every 10us. Times are in milliseconds.

    Overcharged under tick sampling by more than 5% and 3sd
    rank  task        exact  sampled     error  of exact
       1  irq timer  36.500  365.000  +328.500   +900.0%

    Escaped tick sampling by more than 5% and 3sd: nobody

    Errors against chance
    account    verdict    spread      tick  random
    task a     within   0.569252  -569.2sd  +1.9sd
    irq timer  over     0.573149  +573.1sd  -1.9sd

    Processor time by each clock
    account                    exact                   tick                 random
    task a     3,110,400,000,000.000  3,110,399,999,675.990  3,110,400,000,001.090
    irq timer                 36.500                365.000                 35.410
    idle          43,199,999,963.500     43,199,999,959.010     43,199,999,963.500
    total      3,153,600,000,000.000  3,153,600,000,000.000  3,153,600,000,000.000

    User and system time, with the sampled shares scaled to the exact total every 36500d
    task  by                   user  system
    a     exact   3,110,400,000,000       0
          tick    3,110,400,000,000       0
          random  3,110,400,000,000       0

    Load averages over 1, 5 and 15 minutes: 0.00 0.00 0.00
    Exact load averages over 1, 5 and 15 minutes: 0.00 0.00 0.00
    """

  expect_report("--rank-irqs --interval 36500d", input, expected)
}

test "exact loads after an idle century" with scenarios {
  input = """
    duration 36500d
    task a every 36500d from 3153599893s priority 1 user 61s
    task b every 36500d from 3153599901s user 33s
    """

  expected = """
    Simulated 36500d with a tick every 1ms. Times are in milliseconds.

    Overcharged under tick sampling by more than 5% and 3sd: nobody

    Escaped tick sampling by more than 5% and 3sd: nobody

    Errors against chance
    account  verdict  spread   tick  random
    task a   within        0  0.0sd   0.0sd
    task b   within        0  0.0sd   0.0sd

    Processor time by each clock
    account              exact               tick             random
    task a              61,000             61,000             61,000
    task b              33,000             33,000             33,000
    idle     3,153,599,906,000  3,153,599,906,000  3,153,599,906,000
    total    3,153,600,000,000  3,153,600,000,000  3,153,600,000,000

    User and system time, with the sampled shares scaled to the exact total every 36500d
    task  by        user  system
    a     exact   61,000       0
          tick    61,000       0
          random  61,000       0
    b     exact   33,000       0
          tick    33,000       0
          random  33,000       0

    Load averages over 1, 5 and 15 minutes: 0.86 0.39 0.15
    Exact load averages over 1, 5 and 15 minutes: 0.91 0.40 0.15
    """

  expect_report("--interval 36500d", input, expected)
}

// ---- Histories: who runs, and how the time is split ----

test "a task that wakes on a tick goes ahead of the one whose turn it ends" with scenarios {
  input = "duration 8ms\ntask a user 1s\ntask b user 1s\ntask c every 1s from 3ms user 2ms\n"
  rows = """
    1 a 1 1 0 1 0 0.00 0.00 0.00
    2 b 1 1 0 1 0 0.00 0.00 0.00
    3 a 2 2 0 2 0 0.00 0.00 0.00
    4 b 2 2 0 2 0 0.00 0.00 0.00
    5 c 1 1 0 1 0 0.00 0.00 0.00
    6 a 3 3 0 3 0 0.00 0.00 0.00
    7 b 3 3 0 3 0 0.00 0.00 0.00
    8 c 2 2 0 2 0 0.00 0.00 0.00
    """

  expect_history("--interval 1ms --unit 1ms", input, rows)
}

test "a task that overruns misses wakeups, and finishes its last pass" with scenarios {
  input = "duration 20ms\ntask a every 3ms until 13ms user 3ms kernel 1ms\n"
  rows = """
    2 a 2 2 0 2 0 0.00 0.00 0.00
    4 a 4 3 1 3 1 0.00 0.00 0.00
    8 a 6 5 1 5 1 0.00 0.00 0.00
    10 a 8 6 2 6 2 0.00 0.00 0.00
    14 a 10 8 2 8 2 0.00 0.00 0.00
    16 a 12 9 3 9 3 0.00 0.00 0.00
    """

  expect_history("--interval 2ms --unit 1ms", input, rows)
}

test "a time that would fall stands still" with scenarios {
  input = "duration 4ms\ntask a user 900us kernel 100us user 3ms\n"
  rows = """
    500000 a 500000 500000 0 500000 0 0.00 0.00 0.00
    1000000 a 1000000 500000 500000 1000000 0 0.00 0.00 0.00
    1500000 a 1500000 500000 1000000 1500000 0 0.00 0.00 0.00
    2000000 a 2000000 1000000 1000000 2000000 0 0.00 0.00 0.00
    2500000 a 2500000 1250000 1250000 2500000 0 0.00 0.00 0.00
    3000000 a 3000000 1750000 1250000 3000000 0 0.00 0.00 0.00
    3500000 a 3500000 2250000 1250000 3500000 0 0.00 0.00 0.00
    4000000 a 4000000 2750000 1250000 4000000 0 0.00 0.00 0.00
    """

  expect_history("--interval 500us", input, rows)
}

test "a name can have an accent, and a comment a no-break space" with scenarios {
  input = "duration 1s # one\u{a0}second\ntask café every 1ms user 100us\n"
  expect_history("", input, "1000000000 café 100000000 100000000 0 100000000 0 0.00 0.00 0.00")
}

// ---- Histories: whole units ----

test "a history in hundredths of a second" with scenarios {
  input = "duration 3s\ntask build user 70ms kernel 30ms\n"
  rows = """
    100 build 100 70 30 70 30 0.00 0.00 0.00
    200 build 200 140 60 140 60 0.00 0.00 0.00
    300 build 300 210 90 210 90 0.00 0.00 0.00
    """

  expect_history("--unit 10ms", input, rows)
}

test "a dodger's history is rounded down, to the end of the run" with scenarios {
  input = "duration 2500ms\ntask dodger every 1ms priority 1 kernel 637us\ntask build user 1s\n"
  rows = """
    100 dodger 63 63 0 0 63 0.00 0.00 0.00
    100 build 36 36 0 36 0 0.00 0.00 0.00
    200 dodger 127 127 0 0 127 0.00 0.00 0.00
    200 build 72 72 0 72 0 0.00 0.00 0.00
    250 dodger 159 159 0 0 159 0.00 0.00 0.00
    250 build 90 90 0 90 0 0.00 0.00 0.00
    """

  expect_history("--unit 10ms", input, rows)
}

test "a task that runs for less than a unit still gets its lines" with scenarios {
  input = "duration 4s\ntask light every 1s user 3ms\nirq disk every 1s from 500ms cost 20ms\n"
  rows = """
    100 light 0 0 0 0 0 0.00 0.00 0.00
    200 light 0 0 0 0 0 0.00 0.00 0.00
    300 light 0 0 0 0 0 0.00 0.00 0.00
    400 light 1 1 0 1 0 0.00 0.00 0.00
    """

  expect_history("--unit 10ms", input, rows)
}

test "a sliver of user time can show as a whole unit" with scenarios {
  input = "duration 3s\ntask a every 10s user 1ms sleep 1s kernel 1s\n"
  rows = """
    50 a 0 0 0 0 0 0.00 0.00 0.00
    101 a 1 1 0 1 0 0.00 0.00 0.00
    151 a 51 1 50 1 50 0.00 0.00 0.00
    202 a 100 1 99 1 99 0.00 0.00 0.00
    """

  expect_history("--unit 10ms --interval 505ms", input, rows)
}

test "a unit that doesn't divide the interval" with scenarios {
  input = "duration 10s\ntask a every 5s user 1400ms kernel 700ms\n"
  rows = """
    3 a 3 2 1 2 1 0.00 0.00 0.00
    10 a 6 4 2 4 2 0.00 0.00 0.00
    """

  expect_history("--interval 2500ms --unit 0.7s", input, rows)
}

test "a unit of a nanosecond" with scenarios {
  input = "duration 7ms\ntask a user 1300us kernel 900us\n"
  rows = """
    3000000 a 3000000 2000000 1000000 3000000 0 0.00 0.00 0.00
    6000000 a 6000000 3000000 3000000 5000000 1000000 0.00 0.00 0.00
    7000000 a 7000000 4000000 3000000 6000000 1000000 0.00 0.00 0.00
    """

  expect_history("--interval 3ms --unit 1ns", input, rows)
}

test "a unit of a century" with scenarios {
  input = "duration 36500d\ntask a user 36500d\n"
  rows = """
    0 a 0 0 0 0 0 1.00 1.00 1.00
    1 a 1 1 0 1 0 1.00 1.00 1.00
    """

  expect_history("--interval 18250d --unit 36500d", input, rows)
}
