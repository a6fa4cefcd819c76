// The Arrhenius-Weibull model of a log, and its likelihood. A unit at temperature T survives t
// hours with probability exp(-(t / life) ^ shape), where life is proportional to exp(energy / kT).
import extra/dual { Elementary }
import ./axes { Axes }
import ./failure_log { Observation }
import ./matrix { Vector }
import ./reading
import ./sample { Sample, stands_for }
import ./units

// The parameters are [time_slope, cold_slope, offset], and the log of a unit's cumulative hazard is
// `time_slope * log_hours - cold_slope * coldness + offset`. In those terms the log-likelihood is
// concave, so a peak that Newton's method finds is the only one.
pub type Model { samples: List<Sample>, axes: Axes }

pub fn Model.new(observations: [Observation]) -> Model {
  // Every observation is in the model once, with its own temperature, hours, units and gap.
  claim result.samples.size == observations.size
    and every i, seen in observations { stands_for(result.samples[i], seen, result.axes) }

  // The axes reach every observation. Far outside them, a step that's small enough to count as
  // settled could still change a unit's hazard many times over.
  claim every seen in observations { result.axes.reach(seen) }

  axes = Axes.of(observations)
  samples = observations.map(each => Sample.new(each, axes))
  Model { samples, axes }
}

pub fn Model.shape<T: Elementary>(self, parameters: [T; 3]) -> T { parameters[0] / @axes.time.span }

// The reverse of `shape`.
pub fn Model.time_slope(self, shape: F64) -> F64 { shape * @axes.time.span }

pub fn Model.energy_times_shape<T: Elementary>(self, parameters: [T; 3]) -> T {
  parameters[1] / @axes.cold.span
}

// Leaves out a term that doesn't depend on the parameters.
pub fn Model.log_likelihood<T: Elementary>(self, parameters: [T; 3]) -> T {
  time_slope = parameters[0]

  // With only readings since 0, the search may pass through a slope that has no log.
  failures = @samples.sum(sample => sample.failures)
  var total = if failures > 0.0 { time_slope.ln() * failures } else { time_slope * 0.0 }
  for sample in @samples {
    log_hazard = sample.log_hazard(parameters)

    // Where every unit had failed by a reading, the hazard may rightly be too large for a float.
    if sample.units > 0.0 {
      total += log_hazard * sample.failures - log_hazard.exp() * sample.units
    }

    if sample.found is some(found) {
      log_chance = match found.gap {
        some(gap) => reading.log_chance_between(log_hazard, time_slope * gap)
        none => reading.log_chance_by(log_hazard)
      }

      total += log_chance * found.count
    }
  }

  total
}

// Temperature has no effect, and the offset predicts about as many failures as there were.
pub fn Model.first_guess(self, time_slope: F64) -> Vector {
  // Counting back from the latest hour keeps a steep slope from overflowing the sum.
  latest = @samples.map(sample => sample.log_hours).max() else panic("a model has a failure")
  exposure = @samples.sum(sample => {
    (sample.units + sample.found_count()) * (time_slope * (sample.log_hours - latest)).exp()
  })

  failed = @samples.sum(sample => sample.failures + sample.found_count())
  [time_slope, 0.0, (failed / exposure).ln() - time_slope * latest]
}

// Each failure pulls the energy one way or the other, and at a peak the pulls cancel. This says
// whether their rounding error could move the energy by enough to show, in which case the slopes
// may round to zero far from the peak.
pub fn Model.is_too_flat(self, peak: Vector, energy_error: F64) -> Bool {
  pull = @shape(peak) * @axes.cold.span * @samples.sum(sample => sample.pull(peak))
  F64.epsilon() * pull * energy_error.powi(2) > units.least_positive_energy
}
