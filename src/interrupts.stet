// Raises each interrupt on its period, and runs its handler once for each time that it's raised.
import ./nanos { Length, Nanos }
import ./run_queue { RunQueue }
import ./scenario { Interrupt, Priority }
import ./timers { Timers }

// A handler that has begun. `left` is the processor time that it still needs.
pub data Frame { interrupt: Size, priority: Priority, left: Length }

// The handlers that have begun and not yet returned, from the outermost to the innermost.
type Nest { frames: List<Frame> = [] }
  // A handler is only ever interrupted by one of higher priority.
  claim every i in 1..@frames.size { @frames[i - 1].priority < @frames[i].priority }

fn Nest.admits(self, priority: Priority) -> Bool {
  if @frames.last() is some(innermost) { priority > innermost.priority } else { true }
}

fn Nest.enter(edit self, frame: Frame) {
  proved require @admits(frame.priority)
  claim @frames == old @frames + [frame]

  @frames.push(frame)
}

fn Nest.run(edit self, elapsed: Nanos) {
  require @frames.size > 0 and elapsed <= @frames[@frames.size - 1].left

  // The time comes off the handlers' work exactly once, and none of it off an outer handler's.
  claim @frames.sum(frame => frame.left) == (old @frames).sum(frame => frame.left) - elapsed
  claim @frames.size >= old @frames.size - 1
  claim every i in 0..old @frames.size - 1 { @frames[i] == (old @frames)[i] }
  claim @frames.size <= old @frames.size
  claim every id: Size {
    is_innermost = (old @frames)[old @frames.size - 1].interrupt == id
    @work_left(id) == (old self).work_left(id) - if is_innermost { elapsed } else { 0 }
  }

  innermost = @frames.size - 1
  if elapsed == @frames[innermost].left {
    @frames.truncate(innermost)
  } else {
    @frames[innermost].left -= elapsed
  }
}

spec fn Nest.work_left(self, id: Int) -> Int {
  @frames.sum(frame => if frame.interrupt == id { frame.left } else { 0 })
}

pub type Controller {
  interrupts: [Interrupt],
  timers: Timers,
  nest: Nest,

  // An interrupt is in `waiting` once, however many of its raises are in `backlog`. So a storm
  // takes no memory.
  backlog: List<Int>,
  waiting: RunQueue,
}
  claim @backlog.size == @interrupts.size

// The handlers that have begun and not yet returned, from the outermost to the innermost.
pub spec fn Controller.nested(self) -> [Frame] { @nest.frames }

// The processor time that an interrupt's raises still need, whether they've begun or are waiting.
pub spec fn Controller.owed(self, id: Int) -> Int {
  if not 0 <= id < @backlog.size { return @nest.work_left(id) }
  @nest.work_left(id) + @backlog[id] * @interrupts[id].cost
}

pub fn Controller.new(interrupts: [Interrupt]) -> Controller {
  var timers = Timers.new()
  for id, interrupt in interrupts {
    if interrupt.from < interrupt.until { timers.add(id, interrupt.from) }
  }

  backlog = List.filled(interrupts.size, 0)
  Controller { interrupts, timers, nest: Nest {}, backlog, waiting: RunQueue.new() }
}

pub fn Controller.next_raise(self, limit: Int) -> Int { @timers.next_time(limit) }

pub inline fn Controller.raise_due(edit self, now: Nanos) {
  claim @nested() == (old self).nested()
  claim every limit: Int { limit <= now or @next_raise(limit) > now }

  while @timers.pop_due(now) is some(id) {
    interrupt = @interrupts[id]
    if @backlog[id] == 0 { @waiting.add(id, interrupt.priority) }
    @backlog[id] += 1
    if now + interrupt.period < interrupt.until { @timers.add(id, now + interrupt.period) }
  }
}

// Enters the most urgent waiting handler if it may.
pub fn Controller.dispatch(edit self) {
  // A new handler goes inside the others, and entering it neither adds work nor loses any.
  claim (old self).nested().is_prefix_of(@nested())
  claim every id: Size { @owed(id) == (old self).owed(id) }
  claim identical(@timers, old @timers)

  if @waiting.top_priority() is some(priority) and @nest.admits(priority) {
    id = @waiting.remove_first()
    @backlog[id] -= 1
    if @backlog[id] > 0 { @waiting.add(id, priority) }
    @nest.enter(Frame { interrupt: id, priority, left: @interrupts[id].cost })
  }
}

pub fn Controller.innermost(self) -> Frame? { @nest.frames.last() }

// Records that the innermost handler ran for `elapsed`.
pub fn Controller.run(edit self, elapsed: Nanos) { @nest.run(elapsed) }
