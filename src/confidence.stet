// Gives the activation energy a margin for its uncertainty, on the side that lengthens an oven's
// time.
import ./fit { Fit }
import ./units { Celsius, Energy }

// `errors` is how many standard errors a one-sided bound is from the fitted energy.
pub table Confidence | percent: Int | errors: F64 {
  sixty              | 60           | 0.253347
  eighty             | 80           | 0.841621
  ninety             | 90           | 1.281552
  ninety_five        | 95           | 1.644854
  ninety_nine        | 99           | 2.326348
}

pub Confidence is Shown {
  fn text(self) -> Text { "{@percent}" }
}

pub Confidence is FromText {
  misfit = "has to be 60, 80, 90, 95 or 99"

  fn read(text: Str) -> Confidence? {
    percent = try text.to_float()
    Confidence.all.first_where(level => F64(level.percent) == percent)
  }
}

// Returns the energy to time an oven from, or none if its bound isn't a positive number.
pub fn energy_for(
  fitted: Fit,
  confidence: Confidence?,
  use_temperature: Celsius,
  oven: Celsius,
) -> Energy? {
  level = confidence else return fitted.energy
  margin = level.errors * fitted.energy_error
  bound = if oven < use_temperature { fitted.energy + margin } else { fitted.energy - margin }
  if bound < fit.least_positive_energy { return none }
  Energy.of(bound)
}
