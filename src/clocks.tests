test "the tick charges a period as it ends" {
  var clocks = Clocks.new(10, 1)
  for (now, charged) in [(0, 0), (9, 0), (10, 10), (11, 10), (995, 990)] {
    expect clocks.read(now).tick == charged
  }
}

test "every nanosecond of a period is equally likely to be sampled" {
  var clocks = Clocks.new(5, each(0, 1, -7)), hits = [0; 5], charged = 0
  for now in 0..50_000 {
    reading = clocks.read(now + 1).random
    hits[now % 5] += (reading - charged) / 5
    charged = reading
  }

  // Each count has a mean of 2,000, and a standard deviation of 40.
  expect hits.sum() == 10_000 and hits.all(count => 1840 < count < 2160)
}

test "a reading doesn't depend on the readings before it" (
  tick: Length,
  seed: Int,
  times: List<Nanos>,
) {
  var clocks = Clocks.new(tick, seed)
  for now in times {
    var fresh = Clocks.new(tick, seed)
    expect clocks.read(now) == fresh.read(now)
  }
}
