# Reviews

Of the cases below, 5, 6 and 8 have since been mended, and the owner has settled that 1, 2, 4 and 7
stay as they are. Only 3 has had no answer.

## 2027-01-07, at 032c700 (after `--unit`)
**No bug found.**

### What I tried
- 12,000 random scenarios against a throwaway Python model of NOTES.md's rules, with times from
  nanoseconds to a century, many ties, and random seeds, intervals, thresholds and units. Every
  account, spread, verdict, ranking and load figure agreed, and so did 524,000 lines of history. In
  whole units, every line kept the ticket's rules, added up and never fell. The model learned where
  the random samples fell from the program, so I checked those apart: over 6,000 tasks, their errors
  had a mean of 0.0 spreads and a deviation of 1.0.
- The largest inputs: times within 1ns of `36500d`, a million tasks (8 s, 1.5 GB), 500,000 handlers,
  a million steps, a name of a million letters, and an idle century read every nanosecond. README.md's
  example holds, and so do its times for an hour of it, two busy equals at `1ms` and a busy year.
- Odd text: a byte order mark, lone CRs, bytes that aren't UTF-8, escape codes, names such as `user`
  and `idle`, a scenario given twice, and the program's own output. Also the edges of each option,
  a link, a slow pipe, a folder, and closed or full streams. Each was read or refused as documented,
  but for a quibble: CR CR LF counts as one line end in a message's line number, and NOTES.md has two.

### For the owner to decide
These follow the documented rules, but could mislead a user.
1. **Should a task that's due less than one sample ever be `over`?** With the default threshold, one
   lucky sample is enough. I ran `duration 60s` with 1,000 tasks such as
   `task t0 every 60s from 1ms user 90us`, each in a period of its own, under `--rank-by random`.
   Seeds 1 to 3 flagged 87, 83 and 97 of them, by chance alone. The tick does the same to
   `task once every 60s from 950us user 90us`. README.md says only "more often" than 3 in 1,000, and
   here it's 9 in 100. A time limit, as in `5%,1ms,3sd`, would leave them out.
2. **Should a last, partial period alone make a task `over`?** It's settled that the period counts
   toward the error, but the verdict then calls that rhythm. `duration 1999us` with `task a user 1s`
   has a task that never stops escape at `-31.6sd`. Under `-t 3sd` a longer run doesn't help:
   `duration 60.000999s` still ranks it, at `-31.6sd` and `-0.0%`.
3. **Is a whole unit too much to show for a sliver of user time?** Take `duration 3s` and
   `task a every 10s user 1ms sleep 1s kernel 1s`, with `--history --unit 10ms --interval 505ms`.
   The last line has 1 unit of user time and 99 of system time, for 1ms and exactly 1s. Rounding each
   down would give 0 and 100. The ticket allows it, and it comes of never letting a column fall.

## 2027-01-07, at fe834b8 (a second look, where the first didn't)
**No bug found.**

### What I tried
- 3,000 random scenarios, each against changed copies of itself, so that no model could share the
  code's mistakes. I scaled every time by up to 10^15, started whole ticks later, spread the
  priorities over 0 to 63, split steps in two, reordered lines, dropped lower priorities and added a
  task that only sleeps. No account changed that shouldn't. A shorter run's history was always the
  start of a longer one's.
- The random samples from seed to seed: 1,500 seeds for each of ten rhythms, with ticks from `2ns` to
  `365d`, and tasks that run once in 2^20 or 2^32 ticks. Each had errors with a mean within 0.05
  spreads of 0 and a deviation within 0.04 of 1, and neighboring seeds were unrelated.
- The program's surroundings: a scenario typed at a terminal, a socket, non-blocking pipes, a reader
  or writer that pauses for two minutes, signals, a limit on file size, odd file names, a file
  replaced during the run, and the example cut short at every byte. All were read, refused or ended
  as they should be, though a file cut inside `7ms` can only be read as `7m`.
- Growth: an hour's history at `--interval 1ms` stays under 15 MB, and 400,000 tasks and handlers
  with tied errors are ranked in 2 s. Equals that are kept off the processor for a century of `1ns`
  ticks cost nothing. Four times the duration does double the dodger's error in spreads.

### For the owner to decide
These follow the documented rules too. The numbers go on from the three above, which are still open.

4. **Should a wrong split between user and system time be flagged?** Only a task's total is judged.
   With `duration 60s` and `task a user 900us kernel 100us`, the tick bills all 60 s as system time,
   where 6 s is right. That's pure rhythm, but nobody is ranked, and the verdict is `within` at
   `0.0sd`. Only the last table shows it.
5. **Should the load averages be sampled in step with every round period?** With `duration 1h`,
   `task a every 100ms user 99ms` is 99% busy, and both clocks charge it exactly, but the loads are
   `0.00 0.00 0.00`. `task a every 1s from 990ms user 10ms` is 1% busy, and gets `1.00 1.00 0.98`.
   README.md says that the dodger escapes the load, but the first task doesn't dodge the tick, and
   the report has no exact load to compare with. Linux samples every five seconds and one tick,
   which avoids this.
6. **Should the report say which `--interval` it used?** It can decide the whole split. Take
   `duration 60s`, `task a every 1ms user 600us kernel 100us` and
   `irq x every 1m from 59s cost 300us`. By the tick, the task has 41.3 s of user time and 0.7 s of
   system time. With `--interval 1m` it has 0 and 42 s. Neither report names its interval.
7. **Does a run that's all idle have to be fast, if it's made of short sleeps?** `duration 36500d`
   with `task a sleep 1s` took 150 s, and with `task a sleep 36500d` took 3 ms, for the same accounts.
   NOTES.md says that idle stretches have to be fast, but README.md says that each sleep is an event.
8. **Should a name be allowed a no-break space?** They come with text pasted from a web page, and
   are mostly refused. But with `duration 1s`, if the two spaces around `every` in
   `task a every 1ms user 100us` are U+00A0, the task is named `a every 1ms`. It then runs for
   1,000 ms in place of 100, with exit code 0, and the name in the report is the only sign.
