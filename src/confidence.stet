// Gives the activation energy a margin for its uncertainty, on the side that lengthens an oven's
// time.
import ./fit { Fit }
import ./units { Celsius, Energy }

// `errors` is how many standard errors a one-sided bound is from the fitted energy.
pub table Confidence | percent: Int | errors: F64 {
  sixty              | 60           | 0.253347
  eighty             | 80           | 0.841621
  ninety             | 90           | 1.281552
  ninety_five        | 95           | 1.644854
  ninety_nine        | 99           | 2.326348
}

pub Confidence is Shown {
  fn text(self) -> Text { "{@percent}" }
}

pub Confidence is FromText {
  misfit = "has to be 60, 80, 90, 95 or 99"

  fn read(text: Str) -> Confidence? {
    percent = try text.to_float()
    Confidence.all.first_where(level => F64(level.percent) == percent)
  }
}

// Returns the energy to time an oven from, or none if its bound isn't a positive number.
pub fn energy_for(
  fitted: Fit,
  confidence: Confidence?,
  use_temperature: Celsius,
  oven: Celsius,
) -> Energy? {
  claim if confidence is none { result == fitted.energy }

  // The margin and the limit are written out, so that changing either one breaks this.
  claim if confidence is some(level) {
    margin = z(level.percent) * fitted.energy_error
    bound = if oven >= use_temperature { fitted.energy - margin } else { fitted.energy + margin }
    if 0.00005 <= bound < F64.infinity() { result == bound } else { result is none }
  }

  level = confidence else return fitted.energy
  margin = level.errors * fitted.energy_error
  bound = if oven < use_temperature { fitted.energy + margin } else { fitted.energy - margin }
  if bound < units.least_positive_energy { return none }
  Energy.of(bound)
}

spec fn z(percent: Int) -> F64 {
  match percent {
    60 => 0.253347
    80 => 0.841621
    90 => 1.281552
    95 => 1.644854
    else => 2.326348
  }
}

// Having no confidence counts as lower than having any.
pub spec fn is_no_higher(lower: Confidence?, higher: Confidence?) -> Bool {
  (lower?.percent else 0) <= (higher?.percent else 0)
}

pub proof fn margin_never_shrinks(
  fitted: Fit,
  lower: Confidence?,
  higher: Confidence?,
  field: Celsius,
  oven: Celsius,
) {
  require not (fitted.energy_error < 0.0), is_no_higher(lower, higher)

  claim if energy_for(fitted, lower, field, oven) is some(near)
      and energy_for(fitted, higher, field, oven) is some(far) {
    if oven < field { near <= far } else { far <= near }
  }

  if fitted.energy_error >= 0.0 and higher is some(high) {
    wide = high.errors * fitted.energy_error
    prove wide >= 0.0
    if lower is some(low) {
      narrow = low.errors * fitted.energy_error
      prove 0.0 < low.errors <= high.errors
      prove narrow <= wide
      prove fitted.energy + narrow <= fitted.energy + wide
      prove fitted.energy - wide <= fitted.energy - narrow
    }
  }
}
