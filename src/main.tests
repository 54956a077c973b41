// These tests run the real main on a simulated machine, and are grouped by what a user sees. A case
// whose whole output the owner gave goes in examples.tests.
import server/scenarios { CommandResult, run_command, start_command }
import ./helpers { LatestTimes, history_of }
import ./model

const dodge: [u8] = embed "../examples/dodge.txt"
const dodge_report: [u8] = embed "../test/dodge.out"
const dodge_5_percent_report: [u8] = embed "../test/dodge_5_percent.out"

fn with_tool(scene: fn()) {
  scenarios.run(main, autostart: false, files: [("dodge", dodge.utf8_lossy())], scene)
}

// ---- Reading the scenario ----

test "the README's example, from a file or from standard input" with scenarios {
  expected = CommandResult { stdout: dodge_report.utf8_lossy() }
  with_tool(() => {
    expect run_command("dodge") == expected
    expect run_command("", input: dodge.utf8_lossy()) == expected
    expect run_command("-", input: "\u{feff}{dodge.utf8_lossy()}") == expected
  })
}

// ---- The report ----

test "a percentage alone gives a report with no spreads" with scenarios {
  with_tool(() => {
    expect run_command("dodge -t 5%")
      == CommandResult { stdout: dodge_5_percent_report.utf8_lossy() }
  })
}

test "by default, only the tasks in rhythm with the tick stand out from many light ones"
    with scenarios {
  var input = "duration 10s\ntask dodger every 1ms priority 1 user 100us\n"
  for id in 0..40 {
    input.add("task light{id} every {50_000_017 + 1_234_567 * id}ns user 100us\n")
  }

  with_tool(() => {
    report = run_command("", input: input).stdout

    // light0 wakes every 50.000017ms, so it's always just after a tick. light27 wakes every
    // 83.333326ms, so every third time is just before one.
    for row in ["1  dodger ", "2  light0 ", "1  light27 "] { expect report.contains(row) }
    expect report.count("  light") == 2
    expect run_command("-t 5%", input: input).stdout.count("  light") > 20
  })
}

test "the seed chooses the random samples" with scenarios {
  with_tool(() => {
    expect run_command("dodge --seed 2") == run_command("dodge --seed 2")
    expect run_command("dodge --seed 2") != run_command("dodge --seed 3")
  })
}

test "the threshold and the sampler decide who is flagged" with scenarios {
  with_tool(() => {
    input = "duration 1s\ntask dodger every 1ms user 900us"
    expect run_command("-t 899999999ns", input: input).stdout.contains("   1  dodger")
    expect run_command("-t 900ms", input: input).stdout
      .contains("Escaped tick sampling by more than 900ms: nobody")
    expect run_command("--rank-by random", input: input).stdout
      .contains("Escaped random sampling by more than 5% and 3sd: nobody")
  })
}

test "every option reaches the report" with scenarios {
  with_tool(
    () => for seed in 0..100 {
      input = model.small_scenario(seed)
      interval = 1 + seed % 20
      sampler = Sampler.all[seed % 2]
      threshold = [
        Threshold { time: seed % 3 },
        Threshold { spreads: 100 * seed },
        Threshold { share: 1000 * seed, time: 1, spreads: 5000 },
      ][seed / 6 % 3]
      ranks_irqs = seed % 5 < 2
      expected = report.text(input, summary.of(input, seed, interval, Rule {
        threshold,
        sampler,
        ranks_irqs,
      }))

      arguments = "--seed {seed} --interval {interval}ns --rank-by {sampler.name} -t {threshold}"
        + if ranks_irqs { " --rank-irqs" } else { "" }
      expect run_command(arguments, input: model.file_of(input))
        == CommandResult { stdout: expected }
    }
  )
}

test "splits that the interval decides stand under different headings" with scenarios {
  input = """
    duration 60s
    task a every 1ms user 600us kernel 100us
    irq x every 1m from 59s cost 300us
    """

  with_tool(() => {
    often = run_command("", input: input).stdout
    once = run_command("--interval 60s", input: input).stdout
    expect often.words().list().join(" ").contains(" tick 41,300.000000 700.000000 ")
    expect once.words().list().join(" ").contains(" tick 0.000000 42,000.000000 ")
    expect often.contains("scaled to the exact total every 1s\n")
    expect once.contains("scaled to the exact total every 1m\n")
  })
}

test "a report can be made again from the interval that it names" (
  seed: Int,
  interval: LengthOption,
) with scenarios {
  input = model.file_of(model.small_scenario(seed)) + "task last user 2ns kernel 1ns\n"
  with_tool(() => {
    saved = run_command("--seed {seed} --interval {interval.length}ns", input: input)
    heading = saved.stdout.lines().first_where(line => line.starts_with("User and system time"))
      else panic("a report with a task has a split")
    named = heading.words().last() else panic("the heading has words")
    expect nanos.parse(named) == interval.length
    expect run_command("--seed {seed} --interval {named}", input: input) == saved
  })
}

test "a nanosecond that's charged as a century" with scenarios {
  with_tool(() => {
    input = "duration 36500d\ntick 36500d\ntask unlucky from 3153599999999999999ns user 1ns"
    expect run_command("", input: input).stdout.contains("+315359999999999999900.0%")
  })
}

// ---- The history ----

test "readings are a second apart unless an interval is given" with scenarios {
  with_tool(() => {
    history = run_command("--history", input: "duration 3s\ntask a user 1h").stdout
    expect history.lines().map(line => line.cut('\t').0)
      == ["time", "1000000000", "2000000000", "3000000000"]
  })
}

test "the history skips readings that find nothing new, and ends with the run" with scenarios {
  input = """
    duration 64s
    tick 1s
    task late from 62s user 1h
    task early until 1s user 8s kernel 4s
    """

  // Each tick period has just one kind of work, so both kinds of sample are exact.
  lines = [
    "10000000000 early 10000000000 8000000000 2000000000 8000000000 2000000000 0.15 0.03 0.01",
    "20000000000 early 12000000000 8000000000 4000000000 8000000000 4000000000 0.13 0.03 0.01",
    "64000000000 late 2000000000 2000000000 0 2000000000 0 0.07 0.03 0.01",
  ]

  expected = CommandResult { stdout: history_of(lines) }
  with_tool(() => {
    expect run_command("--history --interval 10s", input: input) == expected
  })
}

test "the history is the model's, line for line" with scenarios {
  with_tool(
    () => for seed in 0..100 {
      input = model.small_scenario(seed)
      interval = 1 + seed % 20
      var rows = List<Text>()
      for reading in model.readings(input, seed, interval) {
        if not reading.has_run { continue }
        times = "{reading.tick.0} {reading.tick.1} {reading.random.0} {reading.random.1}"
        rows.push("{reading.time} task{reading.task} {reading.exact} {times} 0.00 0.00 0.00")
      }

      arguments = "--history --seed {seed} --interval {interval}ns"
      expect run_command(arguments, input: model.file_of(input))
        == CommandResult { stdout: history_of(rows) }
    }
  )
}

test "the options for the rankings leave the history alone" with scenarios {
  with_tool(() => {
    expect run_command("dodge --history --rank-irqs -t 1ms,2sd") == run_command("dodge --history")
  })
}

fn number(column: Str) -> Int { column.parse_digits(10) else panic("a time is plain digits") }

test "a unit changes only the history's times, which still add up and never fall" with scenarios {
  with_tool(
    () => for seed in 0..100 {
      input = model.file_of(model.small_scenario(seed))
      unit = 2 + seed % 11
      arguments = "--history --seed {seed} --interval {1 + seed % 7}ns"
      plain = run_command(arguments, input: input).stdout
      expect run_command("{arguments} --unit 1ns", input: input) == CommandResult { stdout: plain }

      converted = run_command("{arguments} --unit {unit}ns", input: input).stdout
      plain_lines = plain.lines()
      lines = converted.lines()
      expect lines.size == plain_lines.size and lines[0] == plain_lines[0]

      var times = LatestTimes {}
      for row in 1..lines.size {
        precise = plain_lines[row].split('\t').list()
        shown = lines[row].split('\t').list()
        expect shown[1] == precise[1] and shown[7..] == precise[7..]
        for column in [0, 2] {
          expect number(shown[column]) == number(precise[column]) / unit
        }

        for column in 3..7 {
          expect (number(shown[column]) - number(precise[column]) / unit).abs() <= 1
        }

        times.expect_to_add_up_and_not_fall(
          task: number(shown[1].trim_prefix("task")),
          exact: number(shown[2]),
          tick: (number(shown[3]), number(shown[4])),
          random: (number(shown[5]), number(shown[6])),
        )
      }
    }
  )
}

// ---- Mistakes in the scenario, which exit with 1 ----

// Checks the exit code, that there's no output, and that the message has each of these phrases.
fn expect_refusal(outcome: CommandResult, exit_code: Int, phrases: [Str]) {
  expect outcome.exit_code == exit_code and outcome.stdout == ""
  for phrase in phrases { expect outcome.stderr.contains(phrase) }
}

test "a mistake in the scenario exits with 1" with scenarios {
  with_tool(() => {
    expect run_command("", input: "duration 1s\nirq a every 1ms")
      == CommandResult { exit_code: 1, stderr: "cputime: line 2: an irq needs cost TIME\n" }
    scenarios.write_file("binary", [u8(0xff)])
    expect run_command("binary")
      == CommandResult { exit_code: 1, stderr: "cputime: the scenario isn't UTF-8\n" }
  })
}

test "a mistake in a pasted file has the right line, however the lines end" with scenarios {
  pasted = "\u{feff}duration 1s\r\r\n# note\rtask a user 1ms\r\nirq a every 1ms cost 1us\n"
  with_tool(() => {
    scenarios.write_file("pasted.txt", pasted)
    expect_refusal(run_command("pasted.txt"), 1, ["line 4"])
  })
}

test "a no-break space or a line separator in a name is refused as a space" with scenarios {
  line = each("task a\u{a0}every\u{a0}1ms user 100us", "irq a\u{2028}b every 1ms cost 1us")
  with_tool(() => {
    expect_refusal(run_command("", input: "duration 1s\n{line}\n"), 1, ["line 2", "space"])
  })
}

// ---- Mistakes on the command line, which exit with 2 ----

const busy_second = "duration 1s\ntask a user 1s\n"

test "a missing file is named" with scenarios {
  with_tool(() => {
    expect run_command("x")
      == CommandResult { exit_code: 2, stderr: "cputime: \"x\": no such file or folder\n" }
  })
}

test "an option with a wrong value is named" with scenarios {
  with_tool(() => {
    for (option, value) in [("--seed", "x"), ("--interval", "0s"), ("--threshold", "5")] {
      expect_refusal(run_command("dodge {option} {value}"), 2, [option])
    }

    input = "duration 1500us\ntask busy user 1ms\n"
    expect_refusal(run_command("-t 3sd,5%,2sd", input: input), 2, ["threshold"])
  })
}

test "an interval or a unit that isn't a length of time is told the limit" with scenarios {
  (mode, option) = each(("", "--interval"), ("--history ", "--unit"))
  with_tool(
    () => for time in ["0ms", "10", "soon", "-1ms", "0.5ns", "36501d"] {
      refused = run_command("{mode}{option} {time}", input: busy_second)
      expect_refusal(refused, 2, [option, "36500d"])
    }
  )
}

// The options come from the help, so one that's added later is tried too.
test "every time option takes just the times that its refusal describes" (
  count: Int,
  has_fraction: Bool,
) with scenarios {
  with_tool(
    () => for line in run_command("--help").stdout.lines() {
      [option, "TIME", ..] = line.words().list() else continue
      for whole in [count, 0, 1, nanos.longest, nanos.longest + 1] {
        time = if has_fraction { "{whole}.5ns" } else { "{whole}ns" }
        outcome = run_command("--history {option} {time}", input: "duration 1s")
        if 1 <= whole <= 36_500 * 86_400 * nanos.second and not has_fraction {
          expect outcome.exit_code == 0
        } else {
          expect outcome.exit_code == 2 and outcome.stderr.contains(option)
          expect outcome.stderr.contains("whole nanoseconds, from 1ns to 36500d")
        }
      }
    }
  )
}

test "a unit needs --history" with scenarios {
  with_tool(
    () => for unit in ["10ms", "1ns"] {
      expect_refusal(run_command("--unit {unit}", input: busy_second), 2, [
        "--unit needs --history",
      ])
    }
  )
}

// ---- The help, and output that can't be written ----

test "the help says how to match /proc" with scenarios {
  with_tool(() => {
    help = run_command("--help").stdout
    expect help.contains("--unit TIME") and help.contains("10ms to match /proc")
  })
}

test "a reader that goes away ends the tool with 141" with scenarios {
  with_tool(() => {
    process = start_command("dodge")
    process.close_output()
    expect process.wait_for_exit(1m) == 141
  })
}
