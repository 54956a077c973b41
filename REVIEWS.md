# Reviews

## 2027-01-07, at 032c700 (after `--unit`)
**No bug found.**

### What I tried
- 12,000 random scenarios against a throwaway Python model of NOTES.md's rules, with times from
  nanoseconds to a century, many ties, and random seeds, intervals, thresholds and units. Every
  account, spread, verdict, ranking and load figure agreed, and so did 524,000 lines of history. In
  whole units, every line kept the ticket's rules, added up and never fell. The model learned where
  the random samples fell from the program, so I checked those apart: over 6,000 tasks, their errors
  had a mean of 0.0 spreads and a deviation of 1.0.
- The largest inputs: times within 1ns of `36500d`, a million tasks (8 s, 1.5 GB), 500,000 handlers,
  a million steps, a name of a million letters, and an idle century read every nanosecond. README.md's
  example holds, and so do its times for an hour of it, two busy equals at `1ms` and a busy year.
- Odd text: a byte order mark, lone CRs, bytes that aren't UTF-8, escape codes, names such as `user`
  and `idle`, a scenario given twice, and the program's own output. Also the edges of each option,
  a link, a slow pipe, a folder, and closed or full streams. Each was read or refused as documented,
  but for a quibble: CR CR LF counts as one line end in a message's line number, and NOTES.md has two.

### For the owner to decide
These follow the documented rules, but could mislead a user.
1. **Should a task that's due less than one sample ever be `over`?** With the default threshold, one
   lucky sample is enough. I ran `duration 60s` with 1,000 tasks such as
   `task t0 every 60s from 1ms user 90us`, each in a period of its own, under `--rank-by random`.
   Seeds 1 to 3 flagged 87, 83 and 97 of them, by chance alone. The tick does the same to
   `task once every 60s from 950us user 90us`. README.md says only "more often" than 3 in 1,000, and
   here it's 9 in 100. A time limit, as in `5%,1ms,3sd`, would leave them out.
2. **Should a last, partial period alone make a task `over`?** It's settled that the period counts
   toward the error, but the verdict then calls that rhythm. `duration 1999us` with `task a user 1s`
   has a task that never stops escape at `-31.6sd`. Under `-t 3sd` a longer run doesn't help:
   `duration 60.000999s` still ranks it, at `-31.6sd` and `-0.0%`.
3. **Is a whole unit too much to show for a sliver of user time?** Take `duration 3s` and
   `task a every 10s user 1ms sleep 1s kernel 1s`, with `--history --unit 10ms --interval 505ms`.
   The last line has 1 unit of user time and 99 of system time, for 1ms and exactly 1s. Rounding each
   down would give 0 and 100. The ticket allows it, and it comes of never letting a column fall.
