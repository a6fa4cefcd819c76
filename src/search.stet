// Searches a model's likelihood for its peak, and reads the energy and the shape off it. There's
// one search that fits the shape too, and one that holds it at a given value.
import extra/dual { Dual }
import ./matrix { Vector }
import ./model { Model }
import ./newton { Point }
import ./units { GivenShape }

// What a peak says, before `fit` has judged whether to believe it. The errors are as in `Fit`.
pub data Estimate { peak: Point, energy: F64, energy_error: F64, shape: F64, shape_error: F64? }

// With no scatter in the lives, the shape grows without end. The search stops here, well before
// rounding error could pass for a peak.
const steepest_fitted_shape = 1e6

// Returns none if the search doesn't settle.
pub fn estimate(model: Model, given_shape: GivenShape?) -> Estimate? {
  claim if result is some(best) { is_read_off_peak(best, model, given_shape) }
  claim if result is some(best) { newton.is_settled(best.peak) }
  claim if result is some(best) { not (best.energy_error < 0.0) }

  // The peak is Newton's own, so there's none only if that search didn't settle.
  claim (result is none) == (newton.find_peak returned none)
  claim if result is some(best) {
    any newton.find_peak returned some(peak) { identical(best.peak, peak) }
  }

  match given_shape {
    some(shape) => at_given_shape(model, shape)
    none => with_fitted_shape(model)
  }
}

pub spec fn is_read_off_peak(best: Estimate, model: Model, given_shape: GivenShape?) -> Bool {
  parameters = Dual.variables(best.peak.at)
  match given_shape {
    some(given) => identical(best.shape, given)
      and best.shape_error is none
      and identical(best.energy, (model.energy_times_shape(parameters) / given).v)
    none => identical(best.shape, model.shape(parameters).v)
      and best.shape_error is not none
      and identical(best.energy, (model.energy_times_shape(parameters) / model.shape(parameters)).v)
  }
}

fn with_fitted_shape(model: Model) -> Estimate? {
  peak = try newton.find_peak(
    model.first_guess(1.0),
    parameters => model.log_likelihood(parameters),
    first_limit: model.time_slope(steepest_fitted_shape),
  )

  parameters = Dual.variables(peak.at)
  shape = model.shape(parameters)
  energy = model.energy_times_shape(parameters) / shape
  Estimate {
    peak,
    energy: energy.v,
    energy_error: standard_error(peak, energy.d),
    shape: shape.v,
    shape_error: standard_error(peak, shape.d),
  }
}

fn at_given_shape(model: Model, shape: GivenShape) -> Estimate? {
  // The time slope is held where it starts. The search has three parameters all the same, so the
  // first is cut off from the likelihood, and given a peak of its own.
  slope = model.time_slope(shape)
  peak = try newton.find_peak(model.first_guess(slope), ([unused, cold_slope, offset]) => {
    model.log_likelihood([unused * 0.0 + slope, cold_slope, offset]) - (unused - slope).powi(2)
  })

  energy = model.energy_times_shape(Dual.variables(peak.at)) / shape
  Estimate {
    peak,
    energy: energy.v,
    energy_error: standard_error(peak, energy.d),
    shape,
    shape_error: none,
  }
}

// The delta method, for a quantity with these slopes. The parameters' covariance is the inverse of
// the curvature.
fn standard_error(peak: Point, slopes: Vector) -> F64 {
  claim not (result < 0.0)

  spread = matrix.solve(peak.curvature, slopes) else panic("a peak's curvature can be inverted")
  matrix.dot(slopes, spread).sqrt()
}
