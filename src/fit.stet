// Fits a log by maximum likelihood, or says why it can't be fitted. This module takes the steps in
// order, and judges what they find. Each step has a module of its own:
//
// - oven_gap checks that there are failures at least 5 °C apart.
// - pool puts readings in a standard form.
// - separation checks that their layout allows a peak.
// - model builds the likelihood, from a sample for each line, on scaled axes.
// - search finds its peak by Newton's method, and reads off the energy and the shape.
import ./failure_log { Observation }
import ./model { Model }
import ./newton
import ./oven_gap { has_failures, has_two_ovens }
import ./pool
import ./refusal { Refusal }
import ./search
import ./separation
import ./units { Energy, GivenShape }

// Each error is one standard error. A shape that was given has none.
pub data Fit { energy: Energy, energy_error: F64, shape: F64, shape_error: F64? }

// Readings can put the peak at a shape of exactly zero, so the shape needs a margin, as the energy
// does. Rounding error grows with a shape's standard error, so the margin does too once that's
// above 1.
const least_positive_shape = 0.00005

pub fn fit(observations: [Observation], given_shape: GivenShape? = none) -> Fit {
  // The claims write the limits out, so that changing a constant breaks one of them.
  claim if succeeds { result.energy >= 0.00005 and result.shape >= 0.00005 }
  claim if succeeds { not (result.energy_error < 0.0) }

  // A sensor's noise never passes for a second oven. The billionth is for rounding.
  claim if succeeds {
    any a in observations {
      any b in observations {
        a.failed() > 0 and b.failed() > 0 and b.oven - a.oven >= 4.999999999
      }
    }
  }

  // A shape that's given is the fit's shape, and no other is passed off as given.
  claim if succeeds {
    match given_shape {
      some(given) => result.shape == given and result.shape_error is none
      none => result.shape_error is not none
    }
  }

  // The model is of all the log's units, and a fit is what it gives at a point that has settled.
  claim before Model.new(modeled) { identical(modeled, pool.pool(observations)) }
  claim before search.estimate(searched, held) {
    held == given_shape and any Model.new returned model { identical(searched, model) }
  }

  claim if succeeds {
    any Model.new returned model {
      any search.estimate returned some(best) {
        newton.is_settled(best.peak)
          and search.is_read_off_peak(best, model, given_shape)
          and result.energy == best.energy
          and identical(result.shape, best.shape)
      }
    }
  }

  // No fit is given unless the modeled log's layout was checked, and allows a peak.
  claim if succeeds { separation.has_no_peak returned false }
  claim before separation.has_no_peak(checked, is_shape_given) {
    identical(checked, pool.pool(observations)) and is_shape_given == (given_shape is not none)
  }

  // Nor is one given unless its peak was checked to be sharp enough to find.
  claim if succeeds { Model.is_too_flat returned false }

  // Each refusal is given only for its own reason.
  claim (fails :no_failures) == not has_failures(observations)
  claim (fails :one_temperature) == (has_failures(observations) and not has_two_ovens(observations))
  claim if fails :unsettled { given_shape is none }
  claim if fails :unsettled_at_shape { given_shape is not none }
  claim (fails :unsettled or fails :unsettled_at_shape)
    == (separation.has_no_peak returned true
      or search.estimate returned none
      or is_above_zero returned false
      or Model.is_too_flat returned true)
  claim if fails :not_positive {
    any Model.new returned model {
      any search.estimate returned some(best) {
        search.is_read_off_peak(best, model, given_shape) and best.energy < 0.00005
      }
    }
  }

  oven_gap.check_failures(observations)
  pooled = pool.pool(observations)
  unsettled: Refusal = if given_shape is none { :unsettled } else { :unsettled_at_shape }
  if separation.has_no_peak(pooled, given_shape is not none) { fail unsettled }

  model = Model.new(pooled)
  best = search.estimate(model, given_shape) else fail unsettled
  if best.shape_error is some(error) and not is_above_zero(best.shape, error) { fail unsettled }
  if model.is_too_flat(best.peak.at, best.energy_error) { fail unsettled }
  if best.energy < units.least_positive_energy { fail Refusal.not_positive }
  Fit {
    energy: Energy.of(best.energy) else panic("the energy at a peak is finite"),
    energy_error: best.energy_error,
    shape: best.shape,
    shape_error: best.shape_error,
  }
}

fn is_above_zero(shape: F64, error: F64) -> Bool {
  claim result == (shape >= 0.00005 and shape >= 0.00005 * error)

  shape >= least_positive_shape and shape >= least_positive_shape * error
}
