fn queue_of(priorities: [Priority]) -> RunQueue {
  var queue = RunQueue.new()
  for id, priority in priorities { queue.add(id, priority) }
  queue
}

fn drain(take queue: RunQueue) -> List<Size> {
  var ids = List<Size>()
  while queue.top_priority() is not none { ids.push(queue.remove_first()) }
  ids
}

test "entries leave by priority, and then in the order that they came" (
  priorities: List<Priority>,
) {
  ids = List.filled_by(priorities.size, id => Size(id))
  expect queue_of(priorities).size == priorities.size
  expect drain(queue_of(priorities)) == ids.sorted_by(id => -priorities[id])
}

test "a turn ends only once it has begun" {
  var queue = queue_of([0, 0, 0])
  queue.end_turns()
  expect queue.start_first() == 0
  queue.end_turns()
  queue.end_turns()
  expect drain(queue) == [1, 2, 0]
}

test "a turn ends even while a higher priority is running" {
  var queue = queue_of([5, 5])
  expect queue.start_first() == 0
  queue.add(2, 63)
  expect queue.start_first() == 2
  queue.end_turns()
  expect drain(queue) == [2, 1, 0]
}

test "an entry that's alone at its priority has no turn to end" {
  var queue = queue_of([1, 1, 0])
  queue.remove_first()
  expect queue.start_first() == 1 and not queue.has_turn_to_end()
}
