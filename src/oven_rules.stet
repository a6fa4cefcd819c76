// The rules that users rely on when they compare oven times. The rules for one time and for one
// table are the claims of `minutes_needed` and `schedule`.
part of oven

// A hotter oven never gets a longer time than a cooler one, with or without a confidence. The two
// may be on opposite sides of the field's temperature, and so have different energies.
pub proof fn hotter_run_is_never_longer(fitted: Fit, need: Requirement, cooler: Run, hotter: Run) {
  require is_timed_from(fitted, need, cooler), is_timed_from(fitted, need, hotter)
  require cooler.oven <= hotter.oven

  claim takes_no_longer(hotter, cooler)

  field = need.use_temperature
  if cooler.oven < field <= hotter.oven {
    hotter_is_never_slower(cooler.energy, field, cooler.oven, field)
    hotter_is_never_slower(hotter.energy, field, field, hotter.oven)
    field_is_not_accelerated(cooler.energy, field)
    field_is_not_accelerated(hotter.energy, field)
  } else {
    prove cooler.energy == hotter.energy
    hotter_is_never_slower(hotter.energy, field, cooler.oven, hotter.oven)
  }

  faster_is_never_longer(need, cooler, hotter)
}

// A time at a confidence is never shorter than that oven's time at a lower confidence, or with
// none. This needs an error that isn't negative, which `fit.fit` claims.
pub proof fn more_confidence_is_never_shorter(
  fitted: Fit,
  need: Requirement,
  higher: Confidence?,
  run: Run,
  safer: Run,
) {
  require not (fitted.energy_error < 0.0), confidence.is_no_higher(need.confidence, higher)
  require is_timed_from(fitted, need, run), safer.oven == run.oven
  require is_timed_from(fitted, Requirement { ..need, confidence: higher }, safer)

  claim takes_no_longer(run, safer)

  field = need.use_temperature
  confidence.margin_never_shrinks(fitted, need.confidence, higher, field, run.oven)
  margin_is_never_faster(run.energy, safer.energy, field, run.oven)
  faster_is_never_longer(need, safer, run)
}

// An oven that's no hotter than the field never gets credit for more hours than it ran.
pub proof fn no_credit_without_heat(energy: Energy, need: Requirement, oven: Celsius) {
  require oven <= need.use_temperature

  claim if minutes_needed(energy, need, oven) is some(minutes) {
    F64(minutes) / 60.0 >= need.field_hours
  }

  hotter_is_never_slower(energy, need.use_temperature, oven, need.use_temperature)
  field_is_not_accelerated(energy, need.use_temperature)
}

// A run with too many minutes to count is longer than any other.
spec fn takes_no_longer(run: Run, other: Run) -> Bool {
  if other.minutes is some(longer) {
    run.minutes is some(shorter) and shorter <= longer
  } else {
    true
  }
}
