#!/bin/sh
# Runs the built program, $PROGRAM, on long and wide scenarios whose answers are known.
set -eu

# Checks for a whole line in the file out, ignoring the spaces that align its columns.
expect_line() {
  tr -s ' ' < out | grep -qxF -- "$1" || { echo "expected '$1' in: $(head -n 30 out)"; exit 1; }
}

# An hour at 1000 Hz, with 25 million spans. The inner handler always lands inside the outer one.
"$PROGRAM" --threshold 0s > out <<END
duration 1h
task dodger every 1ms priority 1 user 700us kernel 100us
task victim user 1h
irq outer every 1ms from 100us cost 50us
irq inner every 1ms from 110us cost 20us priority 1
END
expect_line ' 1 dodger 2,880,000 0 -2,880,000 -100.0%'
expect_line ' 1 victim 468,000 3,600,000 +3,132,000 +669.2%'
grep -q '^irq outer  *180,000  *0 ' out
grep -q '^irq inner  *72,000  *0 ' out

# A century that's nearly all idle, with a tick every nanosecond.
"$PROGRAM" > out <<END
duration 36500d
tick 1ns
task daily every 1d user 1s
END
expect_line 'task daily 36,500,000 36,500,000 36,500,000'
expect_line 'Load averages over 1, 5 and 15 minutes: 0.00 0.00 0.00'
expect_line 'Exact load averages over 1, 5 and 15 minutes: 0.00 0.00 0.00'

# A year in which every five seconds differs from the last. The mean count goes 0.8, 0, 0.8, 0, so
# an average that keeps r of itself ends at 0.8r / (1 + r).
"$PROGRAM" > out <<END
duration 365d
task a every 10s user 4s
END
expect_line 'Load averages over 1, 5 and 15 minutes: 0.00 0.00 0.00'
expect_line 'Exact load averages over 1, 5 and 15 minutes: 0.38 0.40 0.40'

# The spreads of a busy hour: 3.6 million periods of 900us * 100us each.
"$PROGRAM" --rank-irqs > out <<END
duration 1h
task dodger every 1ms user 800us kernel 100us
irq timer every 1ms from 900us cost 100us
END
expect_line ' 1 irq timer 360,000 3,600,000 +3,240,000 +900.0%'
grep -q '^task dodger  *over  *569.209978  *-5692.1sd ' out
grep -q '^irq timer  *over  *569.209978  *+5692.1sd ' out

# A century of one task with a short tick. Only its first period is partial, with 9ns * 1ns.
"$PROGRAM" --interval 36500d > out <<END
duration 36500d
tick 10ns
task busy from 1ns user 36500d
END
grep -q '^task busy  *within  *0.000003  *+0.3sd ' out

# A storm raises ten million interrupts in 10ms, and each is served once in the seconds after it.
"$PROGRAM" > out <<END
duration 20s
irq storm every 1ns until 10ms cost 1us
END
expect_line 'irq storm 10,000 10,000 10,000'

# 100,000 tasks take turns.
awk 'BEGIN { print "duration 1000s"; for (i = 0; i < 100000; i++) print "task t" i " user 1h" }' > wide
"$PROGRAM" wide > out
[ "$(grep -c '^task t[0-9]*  *10  *10  *10$' out)" = 100000 ]
[ "$(grep -c '^task t[0-9]*  *within  *0  *0.0sd  *0.0sd$' out)" = 100000 ]

# All are runnable throughout, so each load is 100,000 * (1 - e^(-1000s / window)).
expect_line 'Exact load averages over 1, 5 and 15 minutes: 99999.99 96432.60 67080.70'

# Their history in hundredths of a second. Each gets a 1ms turn every 100s, and so a line.
"$PROGRAM" wide --history --interval 100s --unit 10ms > out
[ "$(wc -l < out)" -eq 1000001 ]
[ "$(cut -f 3-7 out | tr '\t' ' ' | grep -cx '0 0 0 0 0')" = 900000 ]
[ "$(cut -f 1,3-7 out | tr '\t' ' ' | grep -cx '100000 1 1 0 1 0')" = 100000 ]

# A century of daily readings, in weeks. Each clock's columns add up and never fall.
"$PROGRAM" --history --interval 1d --unit 7d > out <<END
duration 36500d
task a user 31h kernel 19h
END
[ "$(wc -l < out)" -eq 36501 ]
awk 'NR > 1 {
  if ($1 != int((NR - 1) / 7) || $3 != $1 || $4 + $5 != $3 || $6 + $7 != $3) exit 1
  for (i = 4; i <= 7; i++) { if ($i < before[i]) exit 1; before[i] = $i }
}' out
