// Why two readings of the clocks are always in order.
part of clocks

// No clock runs backward, and none charges anything while time stands still. Only the prover runs
// this, since a claim can't call `read` itself.
pub fn never_run_backward(start: Clocks, earlier: Nanos, later: Nanos) -> Bool {
  require earlier <= later
  claim result

  var clocks = copy start
  first = clocks.read(earlier)
  second = clocks.read(later)
  first.exact <= second.exact
    and first.tick <= second.tick
    and first.random <= second.random
    and (earlier < later or first == second)
}
