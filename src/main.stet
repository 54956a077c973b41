// cputime [OPTIONS] [FILE]
//
// Simulates the scenario in the file, or on standard input, and reports on its accounts.
import cli
import io
import system
import ./accounting
import ./nanos { Interval }
import ./ranking { Sampler, Threshold }
import ./report
import ./scenario { Mistake, Scenario }

// Simulates tasks and interrupts, and compares sampled processor time with the exact time.
data Options {
  file: cli.FileOrDash?,  // the scenario, or else standard input
  // flag larger errors: a share of the task's exact time, or a time
  threshold: Threshold = :share(5 * ranking.one_percent),
  rank_by: Sampler = :tick,  // whose errors are ranked
  seed: Int = 1,             // chooses the random samples
  // how often user and system times are read
  interval: Interval = Interval { length: nanos.second },
}

Options is cli.Cli {
  file as "FILE",
  threshold as "-t --threshold ERROR",
  rank_by as "--rank-by",
  interval as "--interval TIME"
}

fn read_scenario(file: cli.FileOrDash?) -> Scenario {
  bytes = io.reader_or_stdin(file?.path()).read_all()
  text = bytes.utf8() else fail Mistake { line_number: none, message: "the scenario isn't UTF-8" }
  scenario.parse(text.trim_prefix("\u{feff}"))
}

fn print_accounts(scenario: Scenario, options: Options) {
  accounts = accounting.run(scenario, options.seed, options.interval.length)
  io.with_stdout(
    print => print(report.text(scenario, accounts, options.rank_by, options.threshold))
  )
}

fn report_error(exit_code: u8, message: Str) -> u8 {
  io.report(exit_code, "cputime: {system.unquoted_line(message)}")
}

fn main() -> u8 {
  options = cli.read<Options>("cputime") catch e { return cli.report(e) }
  input = read_scenario(options.file) catch e {
    return match e {
      Mistake(mistake) => report_error(1, "{mistake}")
      io.Error(reason) => report_error(2, "{reason}")
    }
  }

  print_accounts(input, options) catch e { return report_error(3, "the output is incomplete: {e}") }
  0
}
