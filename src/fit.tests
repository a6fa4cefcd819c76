import ./failure_log { Count }
import ./units { Celsius, Hours }

fn failures(oven: Celsius, times: [Hours]) -> List<Observation> {
  times.map(hours => Observation { oven, hours, still_running: 0, has_failure: true })
}

fn survivors(oven: Celsius, hours: Hours, still_running: Count) -> List<Observation> {
  [Observation { oven, hours, still_running, has_failure: false }]
}

// Nelson and Hahn's life test of motor insulation. The textbook fit has a slope of 9.72 against
// 1000/T, which is 0.838 eV, and a scale of 0.325, which is a shape of 3.07.
test "the classic motorette data gives the textbook fit" {
  fitted = fit(
    survivors(150.0, 8064.0, 10)
      + failures(170.0, [1764.0, 2772.0, 3444.0, 3542.0, 3780.0, 4860.0, 5196.0])
      + survivors(170.0, 5448.0, 3)
      + failures(190.0, [408.0, 408.0, 1344.0, 1344.0, 1440.0])
      + survivors(190.0, 1680.0, 5)
      + failures(220.0, [408.0, 408.0, 504.0, 504.0, 504.0])
      + survivors(220.0, 528.0, 5)
  )
  expect (fitted.energy - 0.838).abs() < 0.0005
  expect (fitted.shape - 3.07).abs() < 0.005
}

test "lives that are ten times shorter give exactly the energy that explains it" {
  fitted = fit(failures(100.0, [10.0, 70.0, 900.0]) + failures(150.0, [1.0, 7.0, 90.0]))
  expected = 8.617333262e-5 * 10.0.ln() / (1.0 / 373.15 - 1.0 / 423.15)
  expect (fitted.energy - expected).abs() < 1e-8
}

test "survivors count the same on a failure's line as on their own" {
  rest = failures(100.0, [10.0, 70.0]) + failures(150.0, [1.0, 7.0])
  together =
    fit(rest + [Observation { oven: 100.0, hours: 90.0, still_running: 8, has_failure: true }])
  apart = fit(rest + failures(100.0, [90.0]) + survivors(100.0, 90.0, 8))
  expect (together.energy - apart.energy).abs() < 1e-8
  expect (together.energy_error - apart.energy_error).abs() < 1e-8
}

expect fit([]) fails :no_failures
expect fit(survivors(100.0, 5.0, 9) + survivors(150.0, 5.0, 9)) fails :no_failures
expect fit(failures(150.0, [1.0, 2.0]) + survivors(100.0, 5.0, 9)) fails :one_temperature

test "lives with no scatter don't settle, since the shape grows without end" {
  expect fit(failures(100.0, [50.0]) + failures(150.0, [5.0])) fails :unsettled
  expect fit(failures(100.0, [50.0, 50.0]) + failures(150.0, [5.0, 5.0])) fails :unsettled
  expect fit(
    failures(100.0, [168.0]) + failures(150.0, [168.0, 168.0]) + survivors(100.0, 168.0, 9)
  ) fails :unsettled
}

test "units that last longer in a hotter oven are refused" {
  expect fit(failures(100.0, [1.0, 7.0]) + failures(150.0, [10.0, 70.0])) fails :not_positive
}

test "ovens with the same lives are refused, whichever way the rounding falls" (
  others: List<u8>,
  degrees_apart: u8,
) {
  times: List<Hours> = [3.0, 40.0] + others.map(n => F64(n) + 0.1)
  hotter = 101.0 + F64(degrees_apart)
  expect fit(failures(100.0, times) + failures(hotter, times.reversed())) fails :not_positive
}

test "any log gives a refusal or a fit made of finite numbers" (observations: List<Observation>) {
  fitted = fit(observations) catch _ { return }
  for number in [fitted.energy_error, fitted.shape, fitted.shape_error] {
    expect number.is_finite() and number > 0.0
  }
}
