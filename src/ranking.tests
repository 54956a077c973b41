// Returns the overcharged tasks and those that escaped, given each one's exact and sampled time.
fn flagged(times: [(Nanos, Charge)], threshold: Str) -> (List<Size>, List<Size>) {
  tallies = times.map(((exact, tick)) => Tally { exact, tick, random: exact })
  ranking = rank(tallies, :tick, Threshold.read(threshold) else panic("that's a threshold"))
  (ranking.overcharged.map(found => found.task), ranking.escaped.map(found => found.task))
}

test "an error that equals the threshold isn't flagged" {
  times: List<(Nanos, Charge)> = [(1000, 1025), (1000, 1026), (1000, 975), (1000, 974)]
  expect flagged(times, each("2.5%", "25ns")) == ([1], [3])
}

test "the largest error comes first, and ties keep their order" {
  expect flagged([(1, 5), (90, 99), (9, 0), (50, 0), (6, 10), (19, 10)], "0%")
    == ([1, 0, 4], [3, 2, 5])
}

test "a task that never ran isn't flagged" {
  expect flagged([(0, 0)], each("0%", "0s")) == ([], [])
  expect flagged([], "0%") == ([], [])
}

test "one nanosecond in a century decides" {
  limit = nanos.longest + nanos.longest / 20
  expect flagged([(nanos.longest, limit), (nanos.longest, limit + 1)], "5%") == ([1], [])
}

test "the random samples can be judged instead" {
  ranking = rank([Tally { exact: 9, tick: 0, random: 10 }], :random, :time(0))
  expect ranking
    == Ranking { overcharged: [Finding { task: 0, exact: 9, sampled: 10 }], escaped: [] }
}

test "a threshold reads back" (threshold: Threshold) {
  expect Threshold.read("{threshold}") == threshold
}

test "what isn't a threshold is refused" {
  expect Threshold.read(each("", "5", "%", "-1%", "0.00001%", "5ms%")) is none
}
