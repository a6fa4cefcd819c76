import ./fit { fit_of }

// Simpson's rule, for the chance that a standard normal variable is below z.
fn normal_share_below(z: F64) -> F64 {
  var total = 0.0
  for i in 0..=1000 {
    weight = if i == 0 or i == 1000 { 1.0 } else if i % 2 == 1 { 4.0 } else { 2.0 }
    total += weight * (-(z * F64(i) / 1000.0).powi(2) / 2.0).exp()
  }

  0.5 + total * z / 3000.0 / 2.5066282746310002
}

test "each confidence's number of errors is the normal distribution's, to six decimals" {
  level = each(Confidence.all)
  expect normal_share_below(level.errors - 5e-7) < F64(level.percent) / 100.0
  expect normal_share_below(level.errors + 5e-7) > F64(level.percent) / 100.0
}

test "the margin is added for an oven that's cooler than the field, and otherwise taken off" {
  (oven, expected) = each((54.999, 1.320388), (55.0, 0.679612), (125.0, 0.679612))
  expect energy_for(fit_of(1.0, 0.25), :ninety, 55.0, oven) is some(energy)
    and (energy - expected).abs() < 1e-12
}

test "without a confidence there's no margin, whatever the error" {
  fitted = fit_of(0.7, each(0.1, 5.0, F64.infinity(), F64.nan()))
  expect energy_for(fitted, none, 55.0, each(20.0, 55.0, 125.0)) == 0.7
}

test "a bound that's negative, zero or would print as zero isn't given" {
  oven = each(55.0, 125.0)
  expect energy_for(fit_of(each(1.0, 1.281552, 1.281601), 1.0), :ninety, 55.0, oven) is none
  expect energy_for(fit_of(1.281603, 1.0), :ninety, 55.0, oven) is not none
}

test "a cooler oven has its bound even if a hotter one has none" {
  expect energy_for(fit_of(1.0, 1.0), :ninety, 55.0, 20.0) == 1.0 + 1.281552
}

test "an error that isn't finite gives no bound" {
  fitted = fit_of(0.7, each(F64.infinity(), F64.nan()))
  expect energy_for(fitted, :sixty, 55.0, each(20.0, 125.0)) is none
}
