// cputime [OPTIONS] [FILE]
//
// Simulates the scenario in the file, or on standard input, and reports on its accounts.
import cli
import io
import system
import ./account { Sampler }
import ./accounting
import ./history { Row }
import ./nanos { LengthOption }
import ./ranking { Rule, Threshold }
import ./report
import ./scenario { Mistake, Scenario }
import ./summary
import ./units { Meters }

// The same scenario and options always give the same output.
claim never uses Clock
claim never uses Random

// Simulates tasks and interrupts, and compares sampled processor time with the exact time.
data Options {
  // the scenario, or else standard input
  file: cli.FileOrDash?,
  // flag errors over all of these limits: a percentage, a time, a number of spreads
  threshold: Threshold = Threshold {
    share: 5 * ranking.one_percent,
    spreads: 3 * ranking.one_spread,
  },
  // whose errors are ranked
  rank_by: Sampler = :tick,
  // rank interrupt handlers among the tasks
  rank_irqs: Bool,
  // chooses the random samples
  seed: Int = 1,
  // how often user and system times are read
  interval: LengthOption = LengthOption { length: nanos.second },
  // print every reading in place of the report
  history: Bool,
  // give the history's times in whole units, such as 10ms to match /proc (1ns by default)
  unit: LengthOption?,
} where history or unit is none, "--unit needs --history"

Options is cli.Cli {
  file as "FILE",
  threshold as "-t --threshold ERROR",
  rank_by as "--rank-by",
  rank_irqs as "--rank-irqs",
  interval as "--interval TIME",
  unit as "--unit TIME"
}

fn read_scenario(file: cli.FileOrDash?) -> Scenario {
  bytes = io.reader_or_stdin(file?.path()).read_all()
  text = bytes.utf8() else fail Mistake { line_number: none, message: "the scenario isn't UTF-8" }
  scenario.parse(text.trim_prefix("\u{feff}"))
}

fn print_accounts(scenario: Scenario, options: Options) {
  interval = options.interval.length
  io.with_stdout(print => {
    if options.history {
      var meters = options.unit.map(unit => Meters.new(scenario.tasks.size, unit.length))
      print(history.heading)
      _ = accounting.run_and_watch(scenario, options.seed, interval, snapshot => {
        row = if edit meters is some(in_units) {
          in_units.convert(snapshot)
        } else {
          Row.in_nanoseconds(snapshot)
        }

        print(history.line(scenario, row))
      })
    } else {
      rule = Rule {
        threshold: options.threshold,
        sampler: options.rank_by,
        ranks_irqs: options.rank_irqs,
      }

      print(report.text(scenario, summary.of(scenario, options.seed, interval, rule)))
    }
  })
}

fn report_error(exit_code: u8, message: Str) -> u8 {
  io.report(exit_code, "cputime: {system.unquoted_line(message)}")
}

fn report_lost_output(reason: io.Error) -> u8 {
  report_error(3, "the output is incomplete: {reason}")
}

// cli could print this itself, but would exit with 101 if it couldn't be written.
fn print_help(lines: [LogLine]) -> u8 {
  io.with_stdout(print => for line in lines { print("{line.unquoted()}\n") }) catch e {
    return report_lost_output(e)
  }

  0
}

fn main() -> u8 {
  options = cli.read<Options>("cputime", prints_help: false) catch e {
    return if e.reason is :help { print_help(e.help) } else { cli.report(e) }
  }

  input = read_scenario(options.file) catch e {
    return match e {
      Mistake(mistake) => report_error(1, "{mistake}")
      io.Error(reason) => report_error(2, "{reason}")
    }
  }

  print_accounts(input, options) catch e { return report_lost_output(e) }
  0
}
