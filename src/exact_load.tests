import ./model { Stretch }

test "an exact load weights each count by its time, up to the last update" {
  var load = ExactLoad.new()
  load.advance(nanos.second, 42)
  expect load.figures() == ["0.00", "0.00", "0.00"]

  // The mean is 10.
  load.advance(5 * nanos.second, 2)
  expect load.figures() == ["0.80", "0.17", "0.06"]
  load.advance(10 * nanos.second - 1, 99)
  expect load.figures() == ["0.80", "0.17", "0.06"]
}

test "exact loads are the same to the last bit, whatever pieces the time comes in" (
  stretches: [Stretch; 4],
  piece: u8,
) {
  var at_once = ExactLoad.new(), in_pieces = ExactLoad.new()
  for stretch in stretches {
    end = at_once.now + Int(stretch.seconds) * nanos.second
    at_once.advance(end, stretch.runnable)
    while in_pieces.now < end {
      next = in_pieces.now + (Int(piece) + 1) * 700 * nanos.millisecond
      in_pieces.advance(min(next, end), stretch.runnable)
    }

    expect in_pieces == at_once
  }
}

test "an exact load that settles on half a hundredth stays on the side that it came from" {
  hundredths = each(0..99)
  starts_above = each(false, true)
  var load = ExactLoad.new()
  load.advance(3600 * nanos.second, if starts_above { 2 } else { 0 })
  for _ in 0..6000 {
    start = load.now
    load.advance(start + update_period * (2 * hundredths + 1) / 200, 1)
    load.advance(start + update_period, 0)
  }

  shown = if starts_above { hundredths + 1 } else { hundredths }
  expect load.figures() == List.filled(3, "0.{shown.zero_pad(2)}")
}

test "an exact load crosses a century in next to no time" {
  for runnable in 980_000..=1_000_000 {
    var load = ExactLoad.new()
    load.advance(nanos.longest / 2 + 1, runnable)
    expect load.figures() == List.filled(3, "{runnable}.00")
    load.advance(nanos.longest, 0)
    expect load.figures() == ["0.00", "0.00", "0.00"]
  }
}
