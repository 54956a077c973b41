import ./clocks { Clocks }

fn spread_of(tick: Length, pieces: [(Nanos, Nanos)]) -> Nanos {
  var variance = Variance.new(tick), clocks = Clocks.new(tick, 1)
  for (start, end) in pieces { variance.add(clocks.read(start), clocks.read(end)) }
  variance.spread()
}

test "empty and full periods leave nothing to chance" {
  expect spread_of(10, []) == 0
  expect spread_of(10, [(0, 10), (30, 34), (34, 90)]) == 0
  expect spread_of(1, [(3, nanos.longest)]) == 0
}

test "only the time in each period matters, and not its pieces" {
  // Each has 20 in one period and 90 in another: 20 * 80 + 90 * 10 is the square of 50.
  expect spread_of(100, [(80, 190)]) == 50
  expect spread_of(100, [(80, 100), (100, 190)]) == 50
  expect spread_of(100, [(0, 5), (50, 65), (110, 150), (150, 200)]) == 50
  expect spread_of(100, [(280, 990)]) == 50
}

test "the largest spread is exact" {
  expect spread_of(nanos.longest, [(0, nanos.longest / 2)]) == nanos.longest / 2
  expect spread_of(nanos.longest, [(1, nanos.longest / 2)]) == nanos.longest / 2 - 1
}

test "a square root is rounded down" (root: Length) {
  square = i128(root) * root
  expect square_root(square) == root and square_root(square - 1) == root - 1
}
