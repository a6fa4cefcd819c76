// One line of a log, in the form that the likelihood reads.
import extra/dual { Elementary }
import ./axes { Axes }
import ./failure_log { Observation }
import ./matrix { Vector }
import ./reading
import ./units

// An observation on the model's axes. `units` are those that are known to have lasted until its
// hour, and `failures` are those of them that failed just then.
pub data Sample { coldness: F64, log_hours: F64, failures: F64, units: F64, found: Found? }

// The failures of a reading. `gap` is how far back on the time axis they last worked, and is none
// if that was at hour 0.
pub data Found { count: F64, gap: F64? }

pub fn Sample.new(seen: Observation, axes: Axes) -> Sample {
  claim stands_for(result, seen, axes)

  failures = if seen.finding is :failure { 1.0 } else { 0.0 }
  var found: Found? = none
  if seen.finding is :reading(taken) and taken.failed > 0 {
    gap = reading.log_hours_gap(taken.since, seen.hours)
    found = Found { count: F64(taken.failed), gap: gap.map(each => each / axes.time.span) }
  }

  Sample {
    coldness: axes.cold.scale(units.coldness(seen.oven)),
    log_hours: axes.time.scale(seen.hours.ln()),
    failures,
    units: failures + F64(seen.still_running),
    found,
  }
}

pub spec fn stands_for(sample: Sample, seen: Observation, axes: Axes) -> Bool {
  identical(sample.coldness, axes.cold.scale(units.coldness(seen.oven)))
    and identical(sample.log_hours, axes.time.scale(seen.hours.ln()))
    and sample.failures == (if seen.finding is :failure { 1.0 } else { 0.0 })
    and identical(sample.units, sample.failures + F64(seen.still_running))
    and if seen.finding is :reading(taken) and taken.failed > 0 {
      sample.found is some(found)
        and found.count == F64(taken.failed)
        and match reading.log_hours_gap(taken.since, seen.hours) {
          some(gap) => found.gap is some(scaled) and identical(scaled, gap / axes.time.span)
          none => found.gap is none
        }
    } else {
      sample.found is none
    }
}

pub fn Sample.found_count(self) -> F64 { @found?.count else 0.0 }

// `Model` says what the parameters are.
pub fn Sample.log_hazard<T: Elementary>(self, parameters: [T; 3]) -> T {
  [time_slope, cold_slope, offset] = parameters
  time_slope * @log_hours - cold_slope * @coldness + offset
}

// About how hard these failures pull on the cold slope. A reading since 0 lets go as its failures
// become certain.
pub fn Sample.pull(self, parameters: Vector) -> F64 {
  share = if @found is some(found) and found.gap is none {
    dual.derivative(reading.log_chance_by, @log_hazard(parameters))
  } else {
    1.0
  }

  share * (@failures + @found_count()) * @coldness.abs()
}
