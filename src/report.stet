// Words the results and the messages of a run. The reasons for rejecting a line or refusing a fit
// are worded beside their cases, in `Problem` and `Refusal`.
import unicode
import ./failure_log { FailureLog, Rejection }
import ./fit { Fit }
import ./oven { Requirement, Run }

// The number of standard errors on each side of a 95% interval.
const errors_for_95_percent = 1.959964

pub const too_uncertain = "the energy's lower bound isn't positive at this --confidence, so there are no oven times. The log may need more failures"

pub const too_many_minutes: Text =
  "an oven would need more than {oven.max_minutes} minutes, which is too many to count"

pub fn describe_rejection(rejection: Rejection) -> Text {
  "line {rejection.line_number} rejected: {rejection.problem.message}"
}

pub fn cut_short_warning(last_line_number: Int) -> Text {
  "warning: line {last_line_number} has no line ending, so the log may have been cut short"
}

pub fn interval_warning(fitted: Fit) -> Str? {
  claim (result is none) == (energy_interval(fitted).0 > 0.0)

  (low, _) = energy_interval(fitted)
  if low > 0.0 { return none }
  "warning: the 95% interval reaches zero, so this log doesn't show that heat speeds up failures"
}

pub fn describe_log(log: FailureLog) -> Text {
  failures = log.entries.sum(entry => i128(entry.observation.failed()))
  still_running = log.entries.sum(entry => i128(entry.observation.still_running))
  "Lines: {log.entries.size} used, {log.rejections.size} rejected\n"
    + "Units: {failures} failed, {still_running} still running\n"
}

pub fn describe_fit(fitted: Fit) -> Text {
  (low, high) = energy_interval(fitted)
  shape_note = if fitted.shape_error is some(error) {
    "standard error {error.to_fixed(4)}"
  } else {
    "given"
  }

  "\nActivation energy: {fitted.energy.to_fixed(4)} eV"
    + " (standard error {fitted.energy_error.to_fixed(4)},"
    + " 95% interval {low.to_fixed(4)} to {high.to_fixed(4)})\n"
    + "Weibull shape: {fitted.shape.to_fixed(4)} ({shape_note})\n"
}

fn energy_interval(fitted: Fit) -> (F64, F64) {
  margin = errors_for_95_percent * fitted.energy_error
  (fitted.energy - margin, fitted.energy + margin)
}

pub fn describe_schedule(need: Requirement, runs: [Run]) -> Text {
  // Below the heading, each run has a row with its own oven and its minutes in full. At a
  // confidence, it has its own energy too.
  claim any unicode.format_table(rows, _) returned laid_out {
    result.ends_with(laid_out)
      and rows.size == runs.size + 1
      and every i, run in runs { shows(rows[i + 1], run, need) }
  }

  var heading = "To cover {need.field_hours} field hours at {need.use_temperature} °C"
  var titles: List<Text> = ["Oven °C", "Acceleration", "Minutes"]
  if need.confidence is some(level) {
    heading.add(", with {level.percent}% confidence")
    titles.insert(1, "Energy eV")
  }

  var rows: List<List<Text>> = [titles]
  for done, run in runs {
    invariant rows.size == done + 1 and every i in 0..done { shows(rows[i + 1], runs[i], need) }

    minutes = if run.minutes is some(count) { "{count}" } else { "too many" }
    var row: List<Text> = ["{run.oven}", run.acceleration.to_fixed(2), minutes]
    if need.confidence is not none { row.insert(1, run.energy.to_fixed(4)) }
    rows.push(row)
  }

  "\n{heading}:\n" + unicode.format_table(rows, titles.map(_ => unicode.Align.right))
}

spec fn shows(row: [Text], run: Run, need: Requirement) -> Bool {
  (if need.confidence is none {
    row.size == 3
  } else {
    row.size == 4 and row[1] == run.energy.to_fixed(4)
  })
    and row[0] == "{run.oven}"
    and match run.minutes {
      some(count) => row[row.size - 1] == "{count}"
      none => row[row.size - 1] == "too many"
    }
}
