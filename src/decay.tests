test "each decay rate is the nearest to its exponential" {
  for i, window in [60, 300, 900] {
    // A float has too few bits, so this adds up the Taylor series with 40 to spare.
    var term = i128(whole_fraction) << 40, sum = term
    for n in 1..=30 {
      term = -term * 5 / (window * n)
      sum += term
    }

    expect rates[i] == (sum + (1 << 39)) >> 40
  }
}

// Making these updates one at a time would never finish. At a rate of one, nothing decays, so
// stopping once the gap has gone wouldn't help either.
test "catching up takes logarithmic time" {
  expect catch_up(7 * one_task, 0, whole_fraction, u64.max_value()) == 7 * one_task
  expect catch_up(7 * one_task, 0, rates[2], 1 << 63) == 0
}
