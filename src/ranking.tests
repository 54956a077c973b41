fn task(tally: Tally, spread: Nanos? = none) -> Account {
  Account { kind: :task, name: "a", tally, spread }
}

// Returns the overcharged tasks and those that escaped, given each one's exact and sampled time.
fn flagged(
  times: [(Nanos, Charge)],
  threshold: Str,
  spread: Nanos = 10,
) -> (List<Size>, List<Size>) {
  accounts = times.map(((exact, tick)) => task(Tally { exact, tick, random: exact }, spread))
  ranking =
    rank(accounts, Rule { threshold: Threshold.read(threshold) else panic("that's a threshold") })
  (ranking.overcharged, ranking.escaped)
}

test "an error that equals the threshold isn't flagged" {
  times: List<(Nanos, Charge)> = [(1000, 1025), (1000, 1026), (1000, 975), (1000, 974)]
  expect flagged(times, each("2.5%", "25ns", "2.5sd")) == ([1], [3])
}

test "an error has to be over every limit" {
  limits = [each("2.4%", "2.5%"), each("24ns", "25ns"), each("2.4999sd", "2.5sd")]
  is_flagged = flagged([(1000, 1025)], limits.join(",")) == ([0], [])
  expect is_flagged == (limits == ["2.4%", "24ns", "2.4999sd"])
}

test "an error is unsure if only the limit in spreads holds it back" {
  (limits, verdict) = each(
    ("2%,24ns,2sd", Verdict.over),
    ("2sd", Verdict.over),
    ("2%,24ns,2.5sd", Verdict.unsure),
    ("2%,3sd", Verdict.unsure),
    ("24ns,3sd", Verdict.unsure),
    ("3sd", Verdict.within),
    ("3%,2sd", Verdict.within),
    ("2%,25ns,3sd", Verdict.within),
  )

  account = task(Tally { exact: 1000, tick: each(975, 1025), random: 1000 }, spread: 10)
  threshold = Threshold.read(limits) else panic("that's a threshold")
  expect threshold.judge(account, :tick) == verdict and threshold.judge(account, :random) == :within
}

test "the largest error comes first, and ties keep their order" {
  expect flagged([(1, 5), (90, 99), (9, 0), (50, 0), (6, 10), (19, 10)], "0%")
    == ([1, 0, 4], [3, 2, 5])
}

test "a task that never ran isn't flagged" {
  expect flagged([(0, 0)], each("0%", "0s", "0sd"), spread: 0) == ([], [])
  expect flagged([], "0%") == ([], [])
}

test "one nanosecond in a century decides" {
  limit = nanos.longest + nanos.longest / 20
  spread = nanos.longest / 2
  expect flagged([(nanos.longest, limit), (nanos.longest, limit + 1)], each("5%", "0.1sd"), spread)
    == ([1], [])
}

test "the largest limits don't overflow" {
  threshold = each("922337203685477.5807%", "922337203685477.5807sd", "36500d")
  expect flagged([(nanos.longest, 2 * nanos.longest)], threshold, nanos.longest) == ([], [])
}

test "the random samples can be judged instead" {
  account = task(Tally { exact: 9, tick: 0, random: 10 })
  expect account.sampled(:random) == 10 and account.error(:random) == 1
  expect rank([account], Rule { threshold: Threshold { time: 0 }, sampler: :random })
    == Ranking { overcharged: [0], escaped: [] }
}

test "a handler is ranked only on request" {
  tally = Tally { exact: 9, tick: 0, random: 10 }
  accounts = [Account { kind: :irq, name: "b", tally }, task(tally)]
  threshold = Threshold { time: 0 }
  expect rank(accounts, Rule { threshold }).escaped == [1]
  expect rank(accounts, Rule { threshold, ranks_irqs: true }).escaped == [0, 1]
}

test "a threshold reads back" (threshold: Threshold) {
  expect Threshold.read("{threshold}") == threshold
}

test "limits are read in any order, and shown in one" {
  text = each("5%,3d,1.5sd", "1.50sd,5.0%,72h", "3d,01.5sd,5%")
  threshold = Threshold { share: 50_000, time: 3 * 86_400 * nanos.second, spreads: 15_000 }
  expect Threshold.read(text) == threshold and threshold.limits() == ["5%", "3d", "1.5sd"]
}

test "what isn't a threshold is refused" {
  expect Threshold.read(each("", "5", "%", "-1%", "0.00001%", "5ms%")) is none
  expect Threshold.read(each("sd", "-1sd", "0.00001sd", "3msd", "3SD", "5%3sd", "5%, 3sd")) is none
  expect Threshold.read(each(",", "5%,", ",3sd", "5%,,3sd")) is none
  expect Threshold.read(each("5%,5%", "1s,2ms", "3sd,5%,2sd", "5%,1s,3sd,1s")) is none
}
