import ./model { Stretch }

fn as_float(level: Level) -> F64 { F64(level) / F64(one_task) }

test "a minute of one busy task" {
  var load = SampledLoad.new()
  load.advance(60 * nanos.second, 1)
  expect load.figures() == ["0.63", "0.18", "0.06"]
}

test "only the count at each fifth second matters" {
  var load = SampledLoad.new()
  load.advance(5 * nanos.second - 1, 99)
  expect load.figures() == ["0.00", "0.00", "0.00"]
  load.advance(5 * nanos.second, 10)
  load.advance(10 * nanos.second - 1, 99)
  expect load.figures() == ["0.80", "0.17", "0.06"]
}

test "a century of idle time leaves nothing" {
  var load = SampledLoad.new()
  load.advance(86_400 * nanos.second, 1_000_000)
  expect load.figures() == ["1000000.00", "1000000.00", "1000000.00"]
  load.advance(nanos.longest, 0)
  expect load.levels == [0, 0, 0]
}

test "catching up matches a sample every five seconds, in floats" (stretches: [Stretch; 4]) {
  var load = SampledLoad.new(), expected = [0.0; 3], now = 0
  for stretch in stretches {
    samples = (now + stretch.seconds) / 5 - now / 5
    now += stretch.seconds
    load.advance(now * nanos.second, stretch.runnable)

    for _ in 0..samples {
      expected = model.updated_loads(expected, F64(stretch.runnable))
    }

    for i in 0..3 {
      expect (as_float(load.levels[i]) - expected[i]).abs() < 0.000_01
    }
  }
}

// A century is only 630 million samples, so a linear way that takes them in batches can finish one.
// It can't finish 20,000.
test "advancing over a century takes next to no time" {
  for runnable in 0..20_000 {
    var load = SampledLoad.new()
    load.advance(nanos.longest, runnable)
    expect load.levels == [runnable * one_task; 3]
  }
}

test "with a million tasks, catching up is within a millionth of taking each sample" {
  (before, after) = each((1_000_000, 0), (0, 1_000_000))
  var start = SampledLoad.new()
  start.advance(86_400 * nanos.second, before)

  var in_turn = copy start
  for sample in 1..=2000 {
    now = (86_400 + 5 * sample) * nanos.second
    in_turn.advance(now, after)
    var at_once = copy start
    at_once.advance(now, after)
    for i in 0..3 {
      expect (at_once.levels[i] - in_turn.levels[i]).abs() < one_task / 1_000_000
    }
  }
}
