// A queue for each priority, with bit masks that find the most urgent entry in constant time.
import ./scenario { Priority, priority_count }

pub type RunQueue {
  levels: List<Deque<Size>>,
  pub readonly size: Size = 0,

  // Each mask has a bit for each priority.
  occupied: u64 = 0,  // It has an entry.
  crowded: u64 = 0,   // It has more than one.
  started: u64 = 0,   // Its front entry has begun its turn.
} where levels.size == priority_count

pub fn RunQueue.new() -> RunQueue {
  RunQueue { levels: List.filled_by(priority_count, _ => Deque<Size>()) }
}

pub fn RunQueue.add(edit self, id: Size, priority: Priority) {
  @levels[priority].push_back(id)
  @size += 1
  @crowded |= @occupied & bit(priority)
  @occupied |= bit(priority)
}

pub fn RunQueue.top_priority(self) -> Priority? {
  if @occupied == 0 { none } else { @occupied.bit_width() - 1 }
}

// Returns the entry at the front of the highest priority, and notes that its turn has begun.
pub fn RunQueue.start_first(edit self) -> Size? {
  priority = try @top_priority()
  @started |= bit(priority)
  @levels[priority][0]
}

pub fn RunQueue.remove_first(edit self) -> ignorable Size {
  priority = @top_priority() else panic("the run queue is empty")
  id = @levels[priority].pop_front() else panic("an occupied level has an entry")
  remaining = @levels[priority].size
  @size -= 1
  @started &= ~bit(priority)
  if remaining <= 1 { @crowded &= ~bit(priority) }
  if remaining == 0 { @occupied &= ~bit(priority) }
  id
}

// Whether `end_turns` would change anything.
pub fn RunQueue.has_turn_to_end(self) -> Bool { @started & @crowded != 0 }

// Moves each entry that has begun its turn behind any others of its priority.
pub fn RunQueue.end_turns(edit self) {
  while @has_turn_to_end() {
    priority = (@started & @crowded).trailing_zeros()
    id = @levels[priority].pop_front() else panic("a crowded level has an entry")
    @levels[priority].push_back(id)
    @started &= ~bit(priority)
  }
}

fn bit(priority: Priority) -> u64 { u64(1) << priority }
