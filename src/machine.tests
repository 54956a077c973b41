import ./model
import ./scenario as scenario_file

fn spans_of(scenario: Scenario) -> List<Span> {
  var processor = Machine.new(scenario), spans = List<Span>()
  while processor.next_span() is some(span) { spans.push(span) }
  spans
}

// Draws a run with a letter for each nanosecond: the owner's initial, in capitals if it's a task in
// the kernel, or a dot for idle.
fn draw(lines: [Str]) -> Text {
  scenario = scenario_file.parse(lines.join("\n"))
  var picture = ""
  for span in spans_of(scenario) {
    letter: Text = match span.owner {
      :idle => "."
      :user(task) => scenario.tasks[task].name
      :system(task) => scenario.tasks[task].name.upper_ascii()
      :handler(interrupt) => scenario.interrupts[interrupt].name
    }

    picture.add(letter.repeat(span.end - picture.size))
  }

  picture
}

test "a task repeats its steps" {
  expect draw(["duration 12ns", "task a user 2ns kernel 1ns sleep 2ns"]) == "aaA..aaA..aa"
}

test "passes begin on the period, from `from` and before `until`" {
  expect draw(["duration 14ns", "task a every 4ns from 1ns until 9ns user 2ns"]) == ".aa..aa......."
  expect draw(["duration 8ns", "task a until 4ns user 3ns"]) == "aaaaaa.."
}

test "a task that overruns its period misses a wakeup" {
  expect draw(["duration 12ns", "task a every 3ns user 4ns"]) == "aaaa..aaaa.."
}

test "a higher priority preempts at once" {
  expect draw([
    "duration 10ns",
    "task a user 3ns kernel 1ns",
    "task b every 5ns from 1ns user 2ns priority 1",
  ]) == "abbaaAbbaa"
}

test "equals take turns at each tick" {
  expect draw(["duration 12ns", "tick 3ns", "task a user 1s", "task b user 1s", "task c user 1s"])
    == "aaabbbcccaaa"
}

test "a task that wakes on the tick is gone by the next one" {
  expect draw(["duration 12ns", "tick 4ns", "task d every 4ns user 3ns", "task h user 1s"])
    == "dddhdddhdddh"
}

test "a century of idle ticks is one span" {
  expect spans_of(Scenario { duration: nanos.longest, tick: 1 })
    == [Span { owner: :idle, start: 0, end: nanos.longest, runnable: 0 }]
}

test "ticks cost nothing unless tasks of equal priority are taking turns" {
  scenario = model.small_scenario(each(0..200))
  var ranked = copy scenario
  for id in 0..ranked.tasks.size { ranked.tasks[id].priority = id }
  expect spans_of(Scenario { ..ranked, tick: 1 })
    == spans_of(Scenario { ..ranked, tick: nanos.longest })
}

test "while equals take turns, each tick costs one span" {
  ticks = each(1, 10, 1000)
  lines = "duration 1s\ntick {nanos.second / ticks}ns\ntask a user 1h\ntask b user 1h"
  expect spans_of(scenario_file.parse(lines)).size == ticks
}

test "an interrupt delays a task of any priority" {
  expect draw([
    "duration 8ns",
    "task a every 8ns user 4ns priority 63",
    "irq 1 every 8ns from 1ns cost 2ns",
  ]) == "a11aaa.."
}

test "nested handlers each get their own cost, and no more" {
  picture = draw([
    "duration 11ns",
    "irq 1 every 1s cost 3ns",
    "irq 2 every 1s from 1ns cost 4ns priority 1",
    "irq 3 every 1s from 3ns cost 2ns priority 2",
  ])

  expect picture == "122332211.."
}

test "an interrupt waits for a handler of its own priority or a higher one" {
  picture = draw([
    "duration 8ns",
    "irq 1 every 1s cost 3ns priority 1",
    "irq 2 every 1s from 1ns cost 2ns",
    "irq 3 every 1s from 2ns cost 2ns priority 1",
  ])

  expect picture == "1113322."
}

test "no raise is lost in a storm" {
  expect draw(["duration 11ns", "irq 1 every 1ns until 3ns cost 3ns"]) == "111111111.."
}

test "jumping between events matches the model at every nanosecond" {
  scenario = model.small_scenario(each(0..1000))
  var instants = List<model.Instant>()
  for span in spans_of(scenario) {
    expect span.end > instants.size
    instants.grow_to(span.end, model.Instant { owner: span.owner, runnable: span.runnable })
  }

  expect instants == model.timeline(scenario)
}
