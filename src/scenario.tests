import unicode
import ./model

const every_setting = """
  # A comment, and then a blank line.

  duration 2s
  tick 4ms  # 250 Hz
  task kworker/0:1 kernel 3ns every 10ns user 1ns from 2ns sleep 4ns until 90ns user 5ns priority 63
  task hog user 1ns
  irq net cost 2us every 9us from 1us until 1s priority 3
  """

test "every setting, in any order" {
  steps: Steps = [
    Step { activity: :kernel, length: 3 },
    Step { activity: :user, length: 1 },
    Step { activity: :sleep, length: 4 },
    Step { activity: :user, length: 5 },
  ]

  expect parse(every_setting) == Scenario {
    duration: 2_000_000_000,
    tick: 4_000_000,
    tasks: [
      Task { name: "kworker/0:1", steps, period: 10, from: 2, until: 90, priority: 63 },
      Task { name: "hog", steps: [Step { activity: :user, length: 1 }] },
    ],
    interrupts: [
      Interrupt {
        name: "net",
        cost: 2000,
        period: 9000,
        from: 1000,
        until: 1_000_000_000,
        priority: 3,
      },
    ],
  }
}

test "only the duration is needed" {
  expect parse("\tduration  5ns\r\n") == Scenario { duration: 5, tick: 1_000_000 }
  expect parse("tick 1ms") fails Mistake { line_number: none, message: "no duration is given" }
}

test "a comment ends at a carriage return" {
  expect parse("duration 1s  # short\rtask a user 1ms\r").tasks.map(task => task.name) == ["a"]
}

table LineEnd | text: Str {
  lf          | "\n"
  cr_lf       | "\r\n"
  cr          | "\r"
  cr_cr_lf    | "\r\r\n"
}

// What may follow a line's last word without changing its meaning.
type Ending { is_padded: Bool, comment: Text?, line_end: LineEnd }

fn with_endings(file: Str, endings: [Ending]) -> Text {
  var rewritten = ""
  for index, line in file.lines() {
    ending = endings[index % endings.size]
    rewritten.add(line)
    if ending.is_padded { rewritten.add(" \t") }
    if ending.comment is some(comment) {
      rewritten.add("#{comment.replace("\r", "").replace("\n", "")}")
    }

    rewritten.add(ending.line_end.text)
  }

  rewritten
}

test "every line is read and counted, however the lines end" (seed: Int, endings: [Ending; 3]) {
  written = model.small_scenario(seed)
  file = model.file_of(written)
  expect parse(with_endings(file, endings)) == written

  _ = parse(with_endings("{file}oops", endings)) catch e {
    expect e.line_number == file.lines().size + 1
    return
  }

  panic("the mistake was skipped")
}

fn refusal(line: Str) -> Text {
  _ = parse("duration 1s\ntask first user 1ms\n{line}") catch e { return "{e}" }
  "accepted"
}

test "a mistake is reported with its line" {
  expect refusal("duration 2s") == "line 3: duration is given twice"
  expect refusal("\n\r\n\rduration 2s") == "line 6: duration is given twice"
  expect refusal(each("tick", "tick 1ms 2ms", "task", "thread a"))
    == "line 3: expected duration TIME, tick TIME, task NAME or irq NAME"
  expect refusal("tick 0ms") == "line 3: 0ms has to be at least 1ns"
  expect refusal("tick 5").starts_with("line 3: 5 isn't a time such as 250us")
  expect refusal("irq first every 1s cost 1ms") == "line 3: the name first is taken"
  expect refusal("task \u{1b}[2J user 1ms") == "line 3: a name can't have a control character"
  expect refusal("task a\u{a0}\u{1b} user 1ms") == "line 3: a name can't have a control character"
  expect refusal("task a\u{a0}b user 1ms")
    == "line 3: a name can't have a space, and this one has U+00A0"
  expect refusal("task a every 1ms") == "line 3: a task needs a user, kernel or sleep step"
  expect refusal("task a user") == "line 3: user needs a value after it"
  expect refusal("task a cost 1ms") == "line 3: a task has no setting cost"
  expect refusal("task a from 1s from 2s user 1ms") == "line 3: from is given twice"
  expect refusal("task a from 1s until 1s user 1ms") == "line 3: until has to be later than from"
  expect refusal("task a user 1ms priority {each("64", "-1", "high")}")
    == "line 3: a priority is a number from 0 to 63"
  expect refusal("irq a user 1ms") == "line 3: an irq has no setting user"
  expect refusal("irq a every 1ms") == "line 3: an irq needs cost TIME"
  expect refusal("irq a cost 1ms") == "line 3: an irq needs every TIME"
}

fn unicode_spaces() -> List<Char> {
  bounds = unicode.property_ranges("White_Space") else panic("Unicode has that property")
  var spaces = List<Char>()
  for range in bounds.chunks(2) {
    for code in range[0]..=range[1] {
      spaces.push(Char.of(u32(code)) else panic("a space is a character"))
    }
  }

  spaces
}

test "no kind of space between words changes what a line means" (is_pasted: [Bool; 7]) {
  line = each("task a every 1ms user 100us kernel 1ms", "irq a from 5us every 1ms cost 100us")
  for space in unicode_spaces() {
    var pasted = ""
    for index, word in line.words().list() {
      if index > 0 {
        pasted.push_char(if is_pasted[index - 1] { space } else { ' ' })
      }

      pasted.add(word)
    }

    accepted = parse("duration 1s\n{pasted}") catch _ { continue }
    expect accepted == parse("duration 1s\n{line}")
  }
}

test "every kind of space is refused anywhere in a name, and allowed in a comment" {
  space = each(unicode_spaces().filter(c => c is not ' ' | '\t' | '\n' | '\u{c}' | '\r'))
  name = each("{space}a", "a{space}b", "a{space}", "{space}")
  line = each("task {name} user 1ms", "irq {name} every 1ms cost 1us")
  if unicode.category(space).label == "Cc" {
    expect refusal(line) == "line 3: a name can't have a control character"
  } else {
    expect refusal(line).starts_with("line 3: ") and refusal(line).contains("space")
  }

  expect refusal("task café user 1ms #{name}") == "accepted"
}

test "a damaged file is read or refused, without a panic" (position: u16, new_byte: u8?) {
  var input = copy every_setting.bytes
  index = Int(position) % input.size
  if new_byte is some(byte) { input[index] = byte } else { input.truncate(index) }
  _ = parse(input.utf8_lossy()) catch e { expect not e.message.is_empty() }
}
