fn as_float(level: Level) -> F64 { F64(level) / F64(one) }

test "a minute of one busy task" {
  var load = LoadAverages.new()
  load.advance(60 * nanos.second, 1)
  expect load.figures() == ["0.63", "0.18", "0.06"]
}

test "only the count at each fifth second matters" {
  var load = LoadAverages.new()
  load.advance(5 * nanos.second - 1, 99)
  expect load.figures() == ["0.00", "0.00", "0.00"]
  load.advance(5 * nanos.second, 10)
  load.advance(10 * nanos.second - 1, 99)
  expect load.figures() == ["0.80", "0.17", "0.06"]
}

test "a century of idle time leaves nothing" {
  var load = LoadAverages.new()
  load.advance(86_400 * nanos.second, 1_000_000)
  expect load.figures() == ["1000000.00", "1000000.00", "1000000.00"]
  load.advance(nanos.longest, 0)
  expect load.levels == [0, 0, 0]
}

type Stretch { seconds: u16, runnable: u8 }

test "catching up matches a sample every five seconds, in floats" (stretches: [Stretch; 4]) {
  var load = LoadAverages.new(), expected = [0.0; 3], now = 0
  for stretch in stretches {
    samples = (now + stretch.seconds) / 5 - now / 5
    now += stretch.seconds
    load.advance(now * nanos.second, stretch.runnable)

    for i, window in [60.0, 300.0, 900.0] {
      kept = F64(-5.0 / window).exp()
      for _ in 0..samples {
        expected[i] = expected[i] * kept + F64(stretch.runnable) * (1.0 - kept)
      }

      expect (as_float(load.levels[i]) - expected[i]).abs() < 0.000_01
    }
  }
}

test "each decay rate is the nearest to its exponential" {
  for i, window in [60, 300, 900] {
    // A float has too few bits, so this adds up the Taylor series with 40 to spare.
    var term = i128(whole) << 40, sum = term
    for n in 1..=30 {
      term = -term * 5 / (window * n)
      sum += term
    }

    expect decay_rates[i] == (sum + (1 << 39)) >> 40
  }
}

// Taking these samples one at a time would never finish. At a rate of one, nothing decays, so
// stopping once the gap has gone wouldn't help either.
test "catching up takes logarithmic time" {
  expect catch_up(7 * one, 0, whole, u64.max_value()) == 7 * one
  expect catch_up(7 * one, 0, decay_rates[2], 1 << 63) == 0
}

// A century is only 630 million samples, so a linear way that takes them in batches can finish one.
// It can't finish 20,000.
test "advancing over a century takes next to no time" {
  for runnable in 0..20_000 {
    var load = LoadAverages.new()
    load.advance(nanos.longest, runnable)
    expect load.levels == [runnable * one; 3]
  }
}

test "with a million tasks, catching up is within a millionth of taking each sample" {
  (before, after) = each((1_000_000, 0), (0, 1_000_000))
  var start = LoadAverages.new()
  start.advance(86_400 * nanos.second, before)

  var in_turn = copy start
  for sample in 1..=2000 {
    now = (86_400 + 5 * sample) * nanos.second
    in_turn.advance(now, after)
    var at_once = copy start
    at_once.advance(now, after)
    for i in 0..3 {
      expect (at_once.levels[i] - in_turn.levels[i]).abs() < one / 1_000_000
    }
  }
}

test "an exact load weights each count by its time, up to the last update" {
  var load = ExactLoad.new()
  load.advance(nanos.second, 42)
  expect load.figures() == ["0.00", "0.00", "0.00"]

  // The mean is 10.
  load.advance(5 * nanos.second, 2)
  expect load.figures() == ["0.80", "0.17", "0.06"]
  load.advance(10 * nanos.second - 1, 99)
  expect load.figures() == ["0.80", "0.17", "0.06"]
}

test "exact loads are the same to the last bit, whatever pieces the time comes in" (
  stretches: [Stretch; 4],
  piece: u8,
) {
  var at_once = ExactLoad.new(), in_pieces = ExactLoad.new()
  for stretch in stretches {
    end = at_once.now + Int(stretch.seconds) * nanos.second
    at_once.advance(end, stretch.runnable)
    while in_pieces.now < end {
      next = in_pieces.now + (Int(piece) + 1) * 700 * nanos.millisecond
      in_pieces.advance(min(next, end), stretch.runnable)
    }

    expect in_pieces == at_once
  }
}

test "an exact load that settles on half a hundredth stays on the side that it came from" {
  hundredths = each(0..99)
  starts_above = each(false, true)
  var load = ExactLoad.new()
  load.advance(3600 * nanos.second, if starts_above { 2 } else { 0 })
  for _ in 0..6000 {
    start = load.now
    load.advance(start + sample_period * (2 * hundredths + 1) / 200, 1)
    load.advance(start + sample_period, 0)
  }

  shown = if starts_above { hundredths + 1 } else { hundredths }
  expect load.figures() == List.filled(3, "0.{shown.zero_pad(2)}")
}

test "an exact load crosses a century in next to no time" {
  for runnable in 980_000..=1_000_000 {
    var load = ExactLoad.new()
    load.advance(nanos.longest / 2 + 1, runnable)
    expect load.figures() == List.filled(3, "{runnable}.00")
    load.advance(nanos.longest, 0)
    expect load.figures() == ["0.00", "0.00", "0.00"]
  }
}
