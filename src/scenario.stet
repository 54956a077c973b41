// The tasks and interrupts to simulate, and the file that describes them. README.md has the format.
import ./nanos { Length, Nanos }

pub const priority_count = 64  // A run queue has one bit of a word for each.

pub type Priority = Int where 0 <= it < priority_count
pub type Activity = user | kernel | sleep
pub data Step { activity: Activity, length: Length }
pub type Steps = List<Step> where it.size > 0

// A task makes passes through its steps. Without a period, each begins as the last one ends.
pub data Task {
  name: Text,
  steps: Steps,
  period: Length? = none,
  from: Nanos = 0,
  until: Nanos = nanos.longest,
  priority: Priority = 0,
}

pub data Interrupt {
  name: Text,
  cost: Length,
  period: Length,
  from: Nanos = 0,
  until: Nanos = nanos.longest,
  priority: Priority = 0,
}

pub data Scenario {
  duration: Length,
  tick: Length,
  tasks: List<Task> = [],
  interrupts: List<Interrupt> = [],
}

// The line is none if the mistake is in the file as a whole.
pub data Mistake { line_number: Int?, message: Text }

Mistake is Shown {
  fn text(self) -> Text {
    if @line_number is some(number) { "line {number}: {@message}" } else { @message }
  }
}

pub fn parse(text: Str) -> Scenario fails Mistake {
  var draft = Draft {}
  for index, line in lines_of(text) {
    (code, _) = line.cut('#')
    draft.add_line(code.words().list()) catch e {
      fail Mistake { line_number: index + 1, message: e.message }
    }
  }

  Scenario {
    duration: draft.duration
      else fail Mistake { line_number: none, message: "no duration is given" },
    tick: draft.tick else nanos.millisecond,
    tasks: draft.tasks,
    interrupts: draft.interrupts,
  }
}

// A line ends at LF, along with any CRs just before it, or at a CR alone.
fn lines_of(text: Str) -> List<Str> {
  text.lines().flat_map(line => line.trim_end_chars("\r").split('\r').list())
}

type BadLine { message: Text }

type Draft {
  duration: Length? = none,
  tick: Length? = none,
  tasks: List<Task> = [],
  interrupts: List<Interrupt> = [],
  names: Set<Text> = Set(),
}

fn Draft.add_line(edit self, words: [Str]) {
  match words {
    [] => {}
    ["duration", value] => set_once(edit @duration, "duration", parse_length(value))
    ["tick", value] => set_once(edit @tick, "tick", parse_length(value))
    ["task", name, ..] => {
      @add_name(name)
      @tasks.push(parse_task(name, words[2..]))
    }
    ["irq", name, ..] => {
      @add_name(name)
      @interrupts.push(parse_interrupt(name, words[2..]))
    }
    else => fail BadLine { message: "expected duration TIME, tick TIME, task NAME or irq NAME" }
  }
}

fn Draft.add_name(edit self, name: Str) {
  // The line and paragraph separators are unsafe too, but Unicode counts them only as spaces.
  if name.chars.any(c => c.is_unsafe_to_print() and c is not '\u{2028}' | '\u{2029}') {
    fail BadLine { message: "a name can't have a control character" }
  }

  // It may look just like the spaces between words, so the message gives its code.
  if name.chars.first_where(c => c.is_space()) is some(space) {
    code = Int(space).hex(4).upper_ascii()
    fail BadLine { message: "a name can't have a space, and this one has U+{code}" }
  }

  if @names.has(name) { fail BadLine { message: "the name {name} is taken" } }
  @names.add(name)
}

fn parse_task(name: Str, words: [Str]) -> Task {
  var steps = List<Step>()
  timing = parse_settings(words, (key, value) => {
    activity = Activity.from_name(key) else fail BadLine { message: "a task has no setting {key}" }
    steps.push(Step { activity, length: parse_length(value) })
  })

  if steps.is_empty() {
    fail BadLine { message: "a task needs a user, kernel or sleep step" }
  }

  Task {
    name,
    steps,
    period: timing.period,
    from: timing.from else 0,
    until: timing.until else nanos.longest,
    priority: timing.priority else 0,
  }
}

fn parse_interrupt(name: Str, words: [Str]) -> Interrupt {
  var cost: Length? = none
  timing = parse_settings(words, (key, value) => {
    if key != "cost" { fail BadLine { message: "an irq has no setting {key}" } }
    set_once(edit cost, key, parse_length(value))
  })

  Interrupt {
    name,
    cost: cost else fail BadLine { message: "an irq needs cost TIME" },
    period: timing.period else fail BadLine { message: "an irq needs every TIME" },
    from: timing.from else 0,
    until: timing.until else nanos.longest,
    priority: timing.priority else 0,
  }
}

// The settings that tasks and interrupts share.
type Timing {
  period: Length? = none,
  from: Nanos? = none,
  until: Nanos? = none,
  priority: Priority? = none,
}

// Reads pairs of a key and a value, and passes those that aren't part of a Timing to `on_other`.
fn parse_settings(words: [Str], on_other: fn(Str, Str) fails BadLine) -> Timing {
  var timing = Timing {}
  for pair in words.chunks(2) {
    [key, value] = pair else fail BadLine { message: "{pair[0]} needs a value after it" }
    match key {
      "every" => set_once(edit timing.period, key, parse_length(value))
      "from" => set_once(edit timing.from, key, parse_time(value))
      "until" => set_once(edit timing.until, key, parse_time(value))
      "priority" => set_once(edit timing.priority, key, parse_priority(value))
      else => on_other(key, value)
    }
  }

  if timing.until is some(until) and until <= (timing.from else 0) {
    fail BadLine { message: "until has to be later than from" }
  }

  timing
}

fn set_once<T>(edit setting: T?, key: Str, take value: T) {
  if setting is not none { fail BadLine { message: "{key} is given twice" } }
  setting = value
}

fn parse_time(word: Str) -> Nanos {
  nanos.parse(word) else fail BadLine { message: "{word} isn't {nanos.expected_form}" }
}

fn parse_length(word: Str) -> Length {
  Length.of(parse_time(word)) else fail BadLine { message: "{word} has to be at least 1ns" }
}

fn parse_priority(word: Str) -> Priority {
  if word.parse_digits(10) is some(number) and number < priority_count { return number }
  fail BadLine { message: "a priority is a number from 0 to {priority_count - 1}" }
}
