// Shifts and shrinks a log's coldnesses and hours to about -1..1. Unscaled, every oven has nearly
// the same coldness, and the energy is hard to tell from the model's offset.
import ./failure_log { Observation }
import ./units { Celsius }

// The cold axis is for 1/kT, and the time axis for the log of the hours.
pub data Axes { cold: Axis, time: Axis }

// The log has to be one whose likelihood may have a peak.
pub fn Axes.of(observations: [Observation]) -> Axes {
  claim every seen in observations { result.reach(seen) }

  // The failures set the center, since a far colder survivor would round their differences away.
  // So would a hotter oven that lost every unit at once, however little it tells.
  hottest = hottest_working_oven(observations) else panic("a log with a peak has one")
  central = observations.filter(each => each.oven <= hottest)
  failing = central.filter(each => each.failed() > 0)
  cold_center = failure_weighted_mean(failing, each => units.coldness(each.oven))
  time_center = failure_weighted_mean(central, each => each.hours.ln())
  Axes {
    cold: Axis.around(cold_center, observations.map(each => units.coldness(each.oven))),
    time: Axis.around(time_center, observations.map(each => each.hours.ln())),
  }
}

pub spec fn Axes.reach(self, seen: Observation) -> Bool {
  @cold.reaches(units.coldness(seen.oven)) and @time.reaches(seen.hours.ln())
}

// Returns the hottest oven in which any unit is known to have worked for a while.
fn hottest_working_oven(observations: [Observation]) -> Celsius? {
  observations
    .filter(each => each.still_running > 0 or each.last_worked() is not none)
    .map(each => each.oven)
    .max()
}

// A reading counts once for each of its failures, as if they had a line each. A line with no
// failures counts once.
fn failure_weighted_mean(observations: [Observation], value: fn(Observation) -> F64) -> F64 {
  observations.sum(each => failures_or_one(each) * value(each))
    / observations.sum(each => failures_or_one(each))
}

fn failures_or_one(seen: Observation) -> F64 { F64(max(seen.failed(), 1)) }

pub type Axis { center: F64, pub readonly span: F64 }

fn Axis.around(center: F64, values: [F64]) -> Axis {
  claim every value in values { result.reaches(value) }

  // The least span keeps values that are all alike from being divided by zero.
  var span = 1.0
  for value in values { span = max(span, (value - center).abs()) }
  Axis { center, span }
}

pub fn Axis.scale(self, value: F64) -> F64 { (value - @center) / @span }

spec fn Axis.reaches(self, value: F64) -> Bool { not ((value - @center).abs() > @span) }
