// The burnin command. Only this module reads and prints.
import cli
import io
import ./confidence { Confidence }
import ./failure_log { FailureLog }
import ./fit
import ./oven { FieldHours, Requirement }
import ./report
import ./units { Celsius, GivenShape }

// Fits an activation energy to a log of burn-in failures, and says how many minutes each oven must
// run to cover a field life. A log of failures that were found at readings looks like this:
//   105, 24, 0, 2 failed since 0
//   105, 168, 495, 3 failed since 24
//   150, 24, 0, 15 failed since 0
//   150, 168, 463, 22 failed since 24
data Options {
  // lines of "°C, hours, units still running", each a failure
  // unless it ends in ", no failure" or is a reading. The reading
  // "150, 48, 50, 6 failed since 24" found 6 units failed at 48
  // hours that had worked at 24, and took out 50 still running
  // (default: standard input)
  log: cli.FileOrDash?,
  field_hours: FieldHours?,  // the field life to cover
  use_temp: Celsius?,        // the temperature in the field
  ovens: List<Celsius>,      // an oven setting to time (default: those in the log)
  // hold the Weibull shape at S, from 0.01 to 100. Use it if every
  // oven was read just once (default: fit the shape too)
  shape: GivenShape?,
  // give the times at P% confidence: 60, 80, 90, 95 or 99. They then
  // come from a one-sided bound on the energy, which has to be
  // positive (default: the fitted energy, with no margin)
  confidence: Confidence?,
}
  // This rule is first so that its message names --confidence, even if the others are broken too.
  where confidence is none or (field_hours is not none and use_temp is not none),
    "--confidence needs --field-hours and --use-temp",
    (field_hours is none) == (use_temp is none), "--field-hours and --use-temp go together",
    ovens.is_empty() or use_temp is not none, "--oven needs --field-hours and --use-temp"

Options is cli.Cli {
  log as "LOG",
  field_hours as "--field-hours HOURS",
  use_temp as "--use-temp CELSIUS",
  ovens as "--oven CELSIUS",
  shape as "--shape S",
  confidence as "--confidence P"
}

fn Options.requirement(self) -> Requirement? {
  Requirement {
    field_hours: try @field_hours,
    use_temperature: try @use_temp,
    confidence: @confidence,
  }
}

table Outcome    | exit_code: u8 {
  done           | 0
  lines_rejected | 1
  io_failed      | 2
  fit_refused    | 3
  too_uncertain  | 3
  oven_too_slow  | 4
}

fn read_log(file: cli.FileOrDash?) -> FailureLog {
  // A log that couldn't be read to its end is never passed off as the whole log.
  claim if succeeds {
    any io.Reader.read_all returned contents { identical(result, FailureLog.of(contents)) }
  }

  FailureLog.of(io.reader_or_stdin(file?.path()).read_all())
}

data MessageLost {}

// The messages are part of the results, so this fails where `io.print_error` would carry on.
fn complain(message: Str) {
  claim if succeeds { Stderr.write("burnin: {message}\n".bytes) returned :done }
  claim fails == (Stderr.write returned :failed(_))

  if Stderr.write("burnin: {message}\n") is :failed(_) { fail MessageLost {} }
}

fn run(options: Options) -> Outcome {
  // The outcome is the gravest thing that happened, so rejected lines never hide a missing result.
  claim if succeeds {
    match result {
      :done => has_every_result() and not has_rejected_line()
      :lines_rejected => has_every_result() and has_rejected_line()
      :io_failed => false
      :fit_refused => fit.fit failed _
      :too_uncertain => oven.schedule failed _
      :oven_too_slow => has_untimed_oven()
    }
  }

  claim fails == (read_log failed _ or io.write_stdout failed _ or complain failed _)

  // A run never succeeds with a message lost.
  claim if succeeds { Stderr.write never returned :failed(_) }
  claim never uses Stderr except [complain]

  // One log is read, the one that was named, and every used line of it is fitted, at any given
  // shape.
  claim read_log(options.log) called
  claim read_log.calls.size == 1 and fit.fit.calls.size <= 1 and oven.schedule.calls.size <= 1
  claim before fit.fit(fitting, shape) {
    shape == options.shape and any read_log returned log { identical(fitting, log.observations()) }
  }

  // The times are for the unrounded fit, and the requirement and the ovens that were asked for.
  claim before oven.schedule(timed, need, ovens) {
    (any fit.fit returned fitted { identical(timed, fitted) })
      and options.field_hours == need.field_hours
      and options.use_temp == need.use_temperature
      and options.confidence == need.confidence
      and any read_log returned log { are_ovens_asked_for(ovens, options, log) }
  }

  claim if succeeds and result is not :fit_refused and options.field_hours is not none {
    oven.schedule called
  }

  // The whole report is printed and nothing else, so without a fit there's no energy and no time.
  claim never uses Stdout except [io.write_stdout]
  claim before io.write_stdout(text) { is_part_of_report(text) }
  claim if succeeds { has_printed_whole_report() }

  // Each rejected line is reported, and no other line is called rejected.
  claim after read_log returned log {
    complain failed _ or every rejection in log.rejections {
      complain(report.describe_rejection(rejection)) returned _
    }
  }

  claim before report.describe_rejection(rejection) {
    any read_log returned log { log.rejections.has(rejection) }
  }

  // A log that may have been cut short gets its warning, even if there's no fit, and no other does.
  claim after read_log returned log {
    complain failed _
      or if log.may_be_cut_short {
        complain(report.cut_short_warning(log.line_count)) returned _
      } else {
        report.cut_short_warning never called
      }
  }

  // A refusal is reported with its own reason, and a doubtful fit with its warning.
  claim after fit.fit failed refusal { complain(refusal.message) called }
  claim after oven.schedule failed _ { complain(report.too_uncertain) called }
  claim if succeeds {
    after fit.fit returned fitted {
      if report.interval_warning(fitted) is some(warning) { complain(warning) returned _ }
    }
  }

  log = read_log(options.log)
  for done, rejection in log.rejections {
    invariant complain never failed _
    invariant every i in 0..done {
      complain(report.describe_rejection(log.rejections[i])) returned _
    }

    complain(report.describe_rejection(rejection))
  }

  if log.may_be_cut_short { complain(report.cut_short_warning(log.line_count)) }
  io.write_stdout(report.describe_log(log))

  observations = log.observations()
  fitted = fit.fit(observations, options.shape) catch refusal {
    complain(refusal.message)
    return :fit_refused
  }

  io.write_stdout(report.describe_fit(fitted))
  if report.interval_warning(fitted) is some(warning) { complain(warning) }

  // This keeps the proof about the whole report from needing a long search.
  prove io.printed() == report.describe_log(log).bytes + report.describe_fit(fitted).bytes

  if options.requirement() is some(need) {
    ovens = if options.ovens.is_empty() {
      observations.map(each => each.oven)
    } else {
      options.ovens
    }

    runs = oven.schedule(fitted, need, ovens) catch _ {
      complain(report.too_uncertain)
      return :too_uncertain
    }

    io.write_stdout(report.describe_schedule(need, runs))
    if runs.any(run => run.minutes is none) {
      complain(report.too_many_minutes)
      return :oven_too_slow
    }
  }

  if log.rejections.is_empty() { :done } else { :lines_rejected }
}

// Unless ovens are named, each used line's oven is timed, even if no unit failed in it.
spec fn are_ovens_asked_for(ovens: [Celsius], options: Options, log: FailureLog) -> Bool {
  if options.ovens.size > 0 { return identical(ovens, options.ovens) }
  ovens.size == log.entries.size
    and every i, entry in log.entries { ovens[i] == entry.observation.oven }
}

spec fn is_part_of_report(text: [u8]) -> Bool {
  (any read_log returned log { text == report.describe_log(log).bytes })
    or (any fit.fit returned fitted { text == report.describe_fit(fitted).bytes })
    or (any oven.schedule(_, need, _) returned runs {
      text == report.describe_schedule(need, runs).bytes
    })
}

spec fn has_printed_whole_report() -> Bool {
  any read_log returned log {
    counts = report.describe_log(log).bytes
    (fit.fit failed _ and io.printed() == counts)
      or (any fit.fit returned fitted {
        with_fit = counts + report.describe_fit(fitted).bytes
        (oven.schedule never returned _ and io.printed() == with_fit)
          or (any oven.schedule(_, need, _) returned runs {
            io.printed() == with_fit + report.describe_schedule(need, runs).bytes
          })
      })
  }
}

spec fn has_every_result() -> Bool {
  fit.fit returned _ and oven.schedule never failed _ and not has_untimed_oven()
}

spec fn has_rejected_line() -> Bool {
  any read_log returned log { log.rejections.size > 0 }
}

spec fn has_untimed_oven() -> Bool {
  any oven.schedule returned runs {
    any each in runs { each.minutes is none }
  }
}

fn main() -> u8 {
  // A valid command line is run once, as it was given, and only help is printed in any other way.
  claim cli.read<Options> called and run.calls.size <= 1
  claim after cli.read<Options> returned options { run(options) called }
  claim never uses Stdout except [run, cli.read, cli.report]

  // These are the exit codes that README.md gives.
  claim if run failed _ { result == 2 }
  claim every run returned outcome {
    result == match outcome {
      :done => 0
      :lines_rejected => 1
      :io_failed => 2
      :fit_refused | :too_uncertain => 3
      :oven_too_slow => 4
    }
  }

  options = cli.read<Options>("burnin") catch e { return cli.report(e) }
  outcome = run(options) catch e { return io.report(Outcome.io_failed.exit_code, "burnin: {e}") }
  outcome.exit_code
}
