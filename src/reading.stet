// The chance that a unit fails between two readings. Gaps and hazards may be as small or as large
// as a float allows, so this works in logs, and never subtracts one chance from another.
import extra/dual { Elementary }
import ./units { Hours }

// Returns ln(hours / since), or none for a reading since 0.
pub fn log_hours_gap(since: F64, hours: Hours) -> F64? {
  if since == 0.0 { return none }

  // Close hours can have the very same log, and distant ones can overflow a quotient.
  if since > hours / 2.0 { ((hours - since) / since).log1p() } else { hours.ln() - since.ln() }
}

// Returns the log of the chance of failing while the log of the cumulative hazard rises by `rise`,
// and so reaches `log_hazard`. It's not a number if the rise is negative.
pub fn log_chance_between<T: Elementary>(log_hazard: T, rise: T) -> T {
  log_hazard_added = log_hazard + log_chance_by(rise.ln())
  log_chance_by(log_hazard_added) - (log_hazard - rise).exp()
}

// Returns ln(1 - exp(-hazard)), the log of the chance of having failed by this cumulative hazard.
pub fn log_chance_by<T: Elementary>(log_hazard: T) -> T {
  // Failure is certain to 288 digits. Further on, the slope would underflow before the curvature.
  if log_hazard.real() > 6.5 { return log_hazard * 0.0 }

  hazard = log_hazard.exp()
  if hazard.real() > 1.0 { return (-(-hazard).exp()).log1p() }
  if hazard.real() > 1e-4 { return (-(-hazard).expm1()).ln() }

  // The series is exact to rounding error here, even where the hazard underflows.
  log_hazard - hazard * 0.5 + hazard * hazard / 24.0
}
