// Wakeups in order of time. Those at the same time are in order of id, which is the file's order.

type Timer { time: Int, id: Size }
pub type Timers { heap: Heap<Timer> = Heap() }

pub fn Timers.new() -> Timers { Timers {} }

pub fn Timers.add(edit self, id: Size, time: Int) { @heap.push(Timer { time, id }, is_earlier) }

// Returns the time of the first timer, or `limit` if that's sooner.
pub fn Timers.next_time(self, limit: Int) -> Int {
  if @heap.peek() is some(first) { min(first.time, limit) } else { limit }
}

pub fn Timers.pop_due(edit self, now: Int) -> Size? {
  if (try @heap.peek()).time > now { return none }
  @heap.pop(is_earlier)?.id
}

fn is_earlier(a: Timer, b: Timer) -> Bool { a.time < b.time or (a.time == b.time and a.id < b.id) }

test "timers fire when they're due, with ties in order of id" {
  var timers = Timers.new()
  for (id, time) in [(2, 5), (0, 9), (1, 5)] { timers.add(id, time) }
  expect timers.next_time(3) == 3 and timers.next_time(99) == 5 and timers.pop_due(4) is none
  expect timers.pop_due(5) == 1
  expect timers.pop_due(5) == 2
  expect timers.pop_due(5) is none
}
