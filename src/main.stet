// The burnin command. Only this module reads and prints.
import cli
import io
import ./failure_log { FailureLog }
import ./fit
import ./report

// Fits an activation energy to a log of burn-in failures.
data Options {
  log: cli.FileOrDash?,  // lines of "°C, hours, units still running" (default: standard input)
}

Options is cli.Cli { log as "LOG" }

table Outcome    | exit_code: u8 {
  done           | 0
  lines_rejected | 1
  io_failed      | 2
  fit_refused    | 3
}

fn read_log(file: cli.FileOrDash?) -> FailureLog {
  var log = FailureLog.new()
  io.reader_or_stdin(file?.path()).each_line(line => log.add_line(line))
  log
}

fn complain(message: Str) { io.print_error("burnin: {message}") }

fn run(options: Options) -> Outcome {
  log = read_log(options.log)
  for rejection in log.rejections { complain(report.describe_rejection(rejection)) }
  io.write_stdout(report.describe_log(log))

  fitted = fit.fit(log.observations()) catch refusal {
    complain(refusal.message)
    return :fit_refused
  }

  io.write_stdout(report.describe_fit(fitted))
  if report.warning(fitted) is some(warning) { complain(warning) }
  if log.rejections.is_empty() { :done } else { :lines_rejected }
}

fn main() -> u8 {
  options = cli.read<Options>("burnin") catch e { return cli.report(e) }
  outcome = run(options) catch e { return io.report(Outcome.io_failed.exit_code, "burnin: {e}") }
  outcome.exit_code
}
