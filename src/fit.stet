// Fits the Arrhenius-Weibull model to a log by maximum likelihood. A unit at temperature T survives
// t hours with probability exp(-(t / life) ^ shape), where life is proportional to exp(energy /
// kT).
import extra/dual { Dual, Elementary }
import ./axes { Axes }
import ./failure_log { Observation }
import ./matrix { Vector }
import ./newton { Point }
import ./oven_gap { has_failures, has_two_ovens }
import ./pool
import ./reading
import ./refusal { Refusal }
import ./sample { Sample, stands_for }
import ./separation
import ./units { Energy }

pub type GivenShape = F64 where 0.01 <= it <= 100.0, "has to be from 0.01 to 100"

// Each error is one standard error. A shape that was given has none.
pub data Fit { energy: Energy, energy_error: F64, shape: F64, shape_error: F64? }

// Readings can put the peak at a shape of exactly zero, so the shape needs a margin, as the energy
// does. Rounding error grows with a shape's standard error, so the margin does too once that's
// above 1.
const least_positive_shape = 0.00005

// With no scatter in the lives, the shape grows without end. The search stops here, well before
// rounding error could pass for a peak.
const steepest_fitted_shape = 1e6

pub fn fit(observations: [Observation], given_shape: GivenShape? = none) -> Fit {
  // The claims write the limits out, so that changing a constant above breaks one of them.
  claim if succeeds { result.energy >= 0.00005 and result.shape >= 0.00005 }
  claim if succeeds { not (result.energy_error < 0.0) }

  // A sensor's noise never passes for a second oven. The billionth is for rounding.
  claim if succeeds {
    any a in observations {
      any b in observations {
        a.failed() > 0 and b.failed() > 0 and b.oven - a.oven >= 4.999999999
      }
    }
  }

  // A shape that's given is the fit's shape, and no other is passed off as given.
  claim if succeeds {
    match given_shape {
      some(given) => result.shape == given and result.shape_error is none
      none => result.shape_error is not none
    }
  }

  // The model is of all the log's units, and a fit is what it gives at a point that has settled.
  claim before Model.new(modeled, held) {
    identical(modeled, pool.pool(observations)) and held == given_shape
  }

  claim if succeeds {
    any Model.new returned model {
      any Model.find_peak returned some(peak) {
        newton.is_settled(peak)
          and result.energy == model.energy(Dual.variables(peak.at)).v
          and identical(
            result.shape,
            given_shape else model.fitted_shape(Dual.variables(peak.at)).v,
          )
      }
    }
  }

  // No fit is given unless the modeled log's layout was checked, and allows a peak.
  claim if succeeds { separation.has_no_peak returned false }
  claim before separation.has_no_peak(checked, is_shape_given) {
    identical(checked, pool.pool(observations)) and is_shape_given == (given_shape is not none)
  }

  // Nor is one given unless its peak was checked to be sharp enough to find.
  claim if succeeds { Model.is_too_flat returned false }

  // Each refusal is given only for its own reason.
  claim (fails :no_failures) == not has_failures(observations)
  claim (fails :one_temperature) == (has_failures(observations) and not has_two_ovens(observations))
  claim if fails :unsettled { given_shape is none }
  claim if fails :unsettled_at_shape { given_shape is not none }
  claim (fails :unsettled or fails :unsettled_at_shape)
    == (separation.has_no_peak returned true
      or Model.find_peak returned none
      or is_above_zero returned false
      or Model.is_too_flat returned true)
  claim if fails :not_positive {
    any Model.new returned model {
      any Model.find_peak returned some(peak) { model.energy(Dual.variables(peak.at)).v < 0.00005 }
    }
  }

  oven_gap.check_failures(observations)
  pooled = pool.pool(observations)
  unsettled: Refusal = if given_shape is none { :unsettled } else { :unsettled_at_shape }
  if separation.has_no_peak(pooled, given_shape is not none) { fail unsettled }
  model = Model.new(pooled, given_shape)
  peak = model.find_peak() else fail unsettled

  parameters = Dual.variables(peak.at)
  energy = model.energy(parameters)
  shape = model.fitted_shape(parameters)
  shape_error: F64? = if given_shape is none { standard_error(peak, shape.d) } else { none }
  if shape_error is some(error) and not is_above_zero(shape.v, error) { fail unsettled }
  energy_error = standard_error(peak, energy.d)
  if model.is_too_flat(peak.at, energy_error) { fail unsettled }
  if energy.v < units.least_positive_energy { fail Refusal.not_positive }
  Fit {
    energy: Energy.of(energy.v) else panic("the energy at a peak is finite"),
    energy_error,
    shape: given_shape else shape.v,
    shape_error,
  }
}

fn is_above_zero(shape: F64, error: F64) -> Bool {
  claim result == (shape >= 0.00005 and shape >= 0.00005 * error)

  shape >= least_positive_shape and shape >= least_positive_shape * error
}

// The delta method, for a quantity with these slopes. The parameters' covariance is the inverse of
// the curvature.
fn standard_error(peak: Point, slopes: Vector) -> F64 {
  spread = matrix.solve(peak.curvature, slopes) else panic("a peak's curvature can be inverted")
  matrix.dot(slopes, spread).sqrt()
}

// The parameters are [time_slope, cold_slope, offset], and the log of a unit's cumulative hazard is
// `time_slope * log_hours - cold_slope * coldness + offset`. In those terms the log-likelihood is
// concave, so a peak that Newton's method finds is the only one.
type Model { samples: List<Sample>, axes: Axes, given_shape: GivenShape? }

fn Model.new(observations: [Observation], given_shape: GivenShape?) -> Model {
  claim result.given_shape == given_shape

  // Every observation is in the model once, with its own temperature, hours, units and gap.
  claim result.samples.size == observations.size
    and every i, seen in observations { stands_for(result.samples[i], seen, result.axes) }

  // The axes reach every observation. Far outside them, a step that's small enough to count as
  // settled could still change a unit's hazard many times over.
  claim every seen in observations { result.axes.reach(seen) }

  axes = Axes.of(observations)
  samples = observations.map(each => Sample.new(each, axes))
  Model { samples, axes, given_shape }
}

fn Model.find_peak(self) -> Point? {
  claim if result is some(peak) { newton.is_settled(peak) }

  // The answer is the search's own, so there's none only if the search didn't settle.
  claim (result is none) == (newton.find_peak returned none)
  claim if result is some(peak) {
    any newton.find_peak returned some(found) { identical(peak, found) }
  }

  shape = @given_shape else return newton.find_peak(
    @first_guess(1.0),
    parameters => @log_likelihood(parameters),
    first_limit: steepest_fitted_shape * @axes.time.span,
  )

  // The time slope is held where it starts. The search has three parameters all the same, so the
  // first is cut off from the likelihood, and given a peak of its own.
  slope = shape * @axes.time.span
  newton.find_peak(@first_guess(slope), ([unused, cold_slope, offset]) => {
    @log_likelihood([unused * 0.0 + slope, cold_slope, offset]) - (unused - slope).powi(2)
  })
}

// Leaves out a term that doesn't depend on the parameters.
fn Model.log_likelihood<T: Elementary>(self, parameters: [T; 3]) -> T {
  time_slope = parameters[0]

  // With only readings since 0, the search may pass through a slope that has no log.
  failures = @samples.sum(sample => sample.failures)
  var total = if failures > 0.0 { time_slope.ln() * failures } else { time_slope * 0.0 }
  for sample in @samples {
    log_hazard = sample.log_hazard(parameters)

    // Where every unit had failed by a reading, the hazard may rightly be too large for a float.
    if sample.units > 0.0 {
      total += log_hazard * sample.failures - log_hazard.exp() * sample.units
    }

    if sample.found is some(found) {
      log_chance = match found.gap {
        some(gap) => reading.log_chance_between(log_hazard, time_slope * gap)
        none => reading.log_chance_by(log_hazard)
      }

      total += log_chance * found.count
    }
  }

  total
}

// Temperature has no effect, and the offset predicts about as many failures as there were.
fn Model.first_guess(self, time_slope: F64) -> Vector {
  // Counting back from the latest hour keeps a steep slope from overflowing the sum.
  latest = @samples.map(sample => sample.log_hours).max() else panic("a model has a failure")
  exposure = @samples.sum(sample => {
    (sample.units + sample.found_count()) * (time_slope * (sample.log_hours - latest)).exp()
  })

  failed = @samples.sum(sample => sample.failures + sample.found_count())
  [time_slope, 0.0, (failed / exposure).ln() - time_slope * latest]
}

// Each failure pulls the energy one way or the other, and at a peak the pulls cancel. This says
// whether their rounding error could move the energy by enough to show, in which case the slopes
// may round to zero far from the peak.
fn Model.is_too_flat(self, peak: Vector, energy_error: F64) -> Bool {
  pull = @fitted_shape(peak) * @axes.cold.span * @samples.sum(sample => sample.pull(peak))
  F64.epsilon() * pull * energy_error.powi(2) > units.least_positive_energy
}

fn Model.fitted_shape<T: Elementary>(self, parameters: [T; 3]) -> T {
  parameters[0] / @axes.time.span
}

fn Model.energy<T: Elementary>(self, parameters: [T; 3]) -> T {
  slope = parameters[1] / @axes.cold.span
  if @given_shape is some(shape) { slope / shape } else { slope / @fitted_shape(parameters) }
}
