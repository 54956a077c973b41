fn read_twice(first: Sampled, first_exact: Nanos, second: Sampled, exact: Nanos) -> (Int, Int) {
  var adjusted = Adjusted.new()
  adjusted.update(first, first_exact)
  adjusted.update(second, exact)
  (adjusted.user, adjusted.system)
}

test "the shares are scaled to the exact time" {
  expect system_share(Sampled { user: 3, system: 1 }, 1000) == 250
  expect system_share(Sampled { user: 2, system: 1 }, 1000) == 333
  expect system_share(Sampled { user: 0, system: 9 }, 1000) == 1000
}

test "a task that was never sampled gets user time" {
  var adjusted = Adjusted.new()
  adjusted.update(Sampled { user: 0, system: 0 }, 900)
  expect adjusted.user == 900 and adjusted.system == 0
}

test "the largest times are scaled exactly" {
  most = u64.max_value()
  expect system_share(Sampled { user: most, system: most }, nanos.longest) == nanos.longest / 2
  expect system_share(Sampled { user: 1, system: most }, nanos.longest) == nanos.longest - 1
}

test "a share that would shrink stands still" {
  expect read_twice(Sampled { user: 1, system: 0 }, 100, Sampled { user: 1, system: 1 }, 110)
    == (100, 10)
  expect read_twice(Sampled { user: 0, system: 1 }, 100, Sampled { user: 1, system: 1 }, 110)
    == (10, 100)
}

test "the sampled ratio returns once there's enough time for it" {
  expect read_twice(Sampled { user: 1, system: 0 }, 100, Sampled { user: 1, system: 1 }, 400)
    == (200, 200)
}
