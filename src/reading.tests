import extra/dual

expect log_hours_gap(each(0.0, -0.0), 24.0) is none
expect log_hours_gap(24.0, 48.0) is some(gap) and (gap - 2.0.ln()).abs() < 1e-15
expect log_hours_gap(96.0, 168.0) is some(gap) and (gap - 1.75.ln()).abs() < 1e-15

test "any two different hours have a gap" (hours: Hours) {
  since = each(5e-324, hours / 2.0, hours.nextafter(0.0))
  if 0.0 < since < hours {
    expect log_hours_gap(since, hours) is some(gap) and gap > 0.0 and gap.is_finite()
  }
}

test "the chance between two hazards is the fall in the chance of surviving" {
  later = each(1e-5, 0.00009, 0.00011, 0.3, 0.99, 1.01, 7.0, 600.0, 700.0)
  earlier = later * each(0.001, 0.5, 0.9)
  expected = ((-earlier).exp() - (-later).exp()).ln()
  expect (log_chance_between(later.ln(), (later / earlier).ln()) - expected).abs() < 1e-9
}

test "the chance keeps its slope and curvature, however small or large the hazard" {
  for step in -300..=64 {
    log_hazard = F64(step) / 10.0
    hazard = log_hazard.exp()
    slope = hazard / hazard.expm1()
    curvature = dual.derivative(x => dual.derivative(log_chance_by, x), log_hazard)
    expect (dual.derivative(log_chance_by, log_hazard) / slope - 1.0).abs() < 1e-12
    expect (curvature / slope - (1.0 - hazard - slope)).abs() < 1e-12 * max(1.0, hazard)
  }
}

expect log_chance_by(-1e4) == -1e4 and dual.derivative(log_chance_by, -1e4) == 1.0
expect log_chance_by(1e4) == 0.0 and dual.derivative(log_chance_by, 1e4) == 0.0
expect log_chance_between(0.0, -1.0).is_nan()
