// Tests the fit's numbers. Other subjects have files of their own: oven_gap.tests for the 5 °C
// rule, and fit_settling, fit_given_shape, fit_lost_oven and fit_cold_survivors.
import random
import ./failure_log { Reading }
import ./log_helpers {
  as_readings, failures, found, log_with_energy, simulated_log, simulated_readings, survivors,
}
import ./plain_model { boltzmann, plain_likelihood_of_readings, plain_log_likelihood }
import ./units { Celsius, Hours }

// ---- Helpers that other files share ----

// Returns a fit for the tests of other modules, to which only the energy and its error matter.
pub fn fit_of(energy: Energy, energy_error: F64 = 0.1) -> Fit {
  Fit { energy, energy_error, shape: 1.0, shape_error: 0.1 }
}

// A search that ends at an energy that isn't positive has settled too.
pub fn expect_settles(log: [Observation], shape: GivenShape?) {
  _ = fit(log, shape) catch :not_positive { return }
}

// ---- Known answers ----

// Nelson and Hahn's life test of motor insulation. The textbook fit has a slope of 9.72 against
// 1000/T, which is 0.838 eV, and a scale of 0.325, which is a shape of 3.07.
test "the classic motorette data gives the textbook fit" {
  fitted = fit(
    survivors(150.0, 8064.0, 10)
      + failures(170.0, [1764.0, 2772.0, 3444.0, 3542.0, 3780.0, 4860.0, 5196.0])
      + survivors(170.0, 5448.0, 3)
      + failures(190.0, [408.0, 408.0, 1344.0, 1344.0, 1440.0])
      + survivors(190.0, 1680.0, 5)
      + failures(220.0, [408.0, 408.0, 504.0, 504.0, 504.0])
      + survivors(220.0, 528.0, 5)
  )
  expect (fitted.energy - 0.838).abs() < 0.0005
  expect (fitted.shape - 3.07).abs() < 0.005
}

test "lives that are ten times shorter give exactly the energy that explains it" {
  fitted = fit(failures(100.0, [10.0, 70.0, 900.0]) + failures(150.0, [1.0, 7.0, 90.0]))
  expected = boltzmann * 10.0.ln() / (1.0 / 373.15 - 1.0 / 423.15)
  expect (fitted.energy - expected).abs() < 1e-8
}

// ---- The plain model and simulated ovens ----

fn Fit.fitted_shape_error(self) -> F64 { @shape_error else panic("the shape was fitted") }

// Expects the fit to be at this function's peak, with standard errors that match its width.
fn expect_peak(fitted: Fit, log_likelihood: fn(F64, F64) -> F64) {
  // The likelihood on a grid around the fit, whose spacing is a hundredth of a standard error.
  offsets = [-0.01, 0.0, 0.01]
  grid = offsets.map(a => offsets.map(b => {
    log_likelihood(
      fitted.energy + a * fitted.energy_error,
      fitted.shape + b * fitted.fitted_shape_error(),
    )
  }))

  expect (grid[2][1] - grid[0][1]).abs() / 0.02 < 1e-4
  expect (grid[1][2] - grid[1][0]).abs() / 0.02 < 1e-4

  // In units of standard errors, both variances should be 1.
  by_energy = (2.0 * grid[1][1] - grid[2][1] - grid[0][1]) / 1e-4
  by_shape = (2.0 * grid[1][1] - grid[1][2] - grid[1][0]) / 1e-4
  mixed = (grid[2][0] + grid[0][2] - grid[2][2] - grid[0][0]) / 4e-4
  determinant = by_energy * by_shape - mixed * mixed
  expect by_energy > 0.0
  expect (by_shape / determinant - 1.0).abs() < 1e-3
  expect (by_energy / determinant - 1.0).abs() < 1e-3
}

test "the fit is the plain likelihood's peak, and its errors match that peak's width" (seed: u32) {
  var rng = random.new(seed)
  log = simulated_log(edit rng, 0.8 + rng.float() * 0.4, 0.5 + rng.float() * 2.0, 60, 2000.0)
  expect_peak(fit(log), (energy, shape) => plain_log_likelihood(log, energy, shape))
}

test "readings are fitted at the plain likelihood's peak, with errors to match" (seed: u32) {
  set_time_limit(120s)
  var rng = random.new(seed)
  log = simulated_readings(edit rng) + failures(125.0, [700.0]) + found(125.0, 200.0, 900.0, 2, 3)
  fitted = fit(log)
  expect_peak(fitted, (energy, shape) => plain_likelihood_of_readings(log, energy, shape))

  // At another shape, the energy is the peak of that slice, and its error is that slice's width.
  held = fit(log, fitted.shape * 1.1)
  [below, at, above] = [-0.01, 0.0, 0.01].map(offset => {
    plain_likelihood_of_readings(log, held.energy + offset * held.energy_error, held.shape)
  }) else panic("there are three offsets")

  expect (above - below).abs() / 0.02 < 1e-4
  expect ((2.0 * at - above - below) / 1e-4 - 1.0).abs() < 1e-3
}

test "about 95% of intervals hold the true energy, for early failures" {
  var rng = random.new(1), hits = 0
  for _ in 0..1000 {
    fitted = fit(simulated_log(edit rng, 0.7, 0.5, 200, 168.0))
    if (fitted.energy - 0.7).abs() <= 1.96 * fitted.energy_error { hits += 1 }
  }

  expect 930 <= hits <= 970
}

test "about 95% of intervals hold the true energy, for early failures found at readings" {
  var rng = random.new(1), hits = 0
  for _ in 0..1000 {
    fitted =
      fit(as_readings(simulated_log(edit rng, 0.7, 0.5, 200, 168.0), [24.0, 48.0, 96.0, 168.0]))
    if (fitted.energy - 0.7).abs() <= 1.96 * fitted.energy_error { hits += 1 }
  }

  expect 930 <= hits <= 970
}

// ---- The same units, logged in different ways ----

test "survivors count the same on a failure's line as on their own" {
  rest = failures(100.0, [10.0, 70.0]) + failures(150.0, [1.0, 7.0])
  together =
    fit(rest + [Observation { oven: 100.0, hours: 90.0, still_running: 8, finding: :failure }])
  apart = fit(rest + failures(100.0, [90.0]) + survivors(100.0, 90.0, 8))
  expect (together.energy - apart.energy).abs() < 1e-8
  expect (together.energy_error - apart.energy_error).abs() < 1e-8
}

test "a crowd of survivors counts the same on one line as on a thousand" {
  rest = failures(100.0, [10.0, 70.0]) + failures(150.0, [1.0, 7.0])
  together = fit(rest + survivors(100.0, 90.0, 5_000_000))
  apart = fit(rest + List.filled(1000, survivors(100.0, 90.0, 5000)[0]))
  expect (together.energy - apart.energy).abs() < 1e-7
}

test "splitting readings and reordering lines leave the fit as it was" (seed: u32) {
  var rng = random.new(seed), pieces = List<Observation>()
  log = simulated_readings(edit rng) + found(125.0, 200.0, 900.0, 7, 30)
  for line in log {
    :reading(Reading { failed, since }) = line.finding else {
      pieces.push(line)
      continue
    }

    (some_failed, some_running) = (rng.below(failed + 1), rng.below(line.still_running + 1))
    for _ in 0..some_failed { pieces += found(line.oven, since, line.hours, 1, 0) }
    pieces += found(line.oven, since, line.hours, 0, some_running)
    pieces += found(
      line.oven,
      since,
      line.hours,
      failed - some_failed,
      line.still_running - some_running,
    )
  }

  rng.shuffle(edit pieces)
  shape: GivenShape? = each(none, 0.7)
  expect fit(pieces, shape) == fit(log, shape)
}

test "a reading with no units changes nothing, however far it is from the rest" (
  oven: Celsius,
  hours: Hours,
) {
  log = log_with_energy(0.7, 150.0) + found(125.0, 5.0, 50.0, 3, 2)
  expect fit(found(oven, 0.0, hours, 0, 0) + log) == fit(log)
}

test "counts as large as they may be give the same energy as small ones in proportion" {
  fits = [1, Int.max_value() / 200].map(times => {
    fit(
      found(105.0, 0.0, 24.0, 2 * times, 0)
        + found(105.0, 24.0, 168.0, 3 * times, 200 * times)
        + found(150.0, 0.0, 24.0, 150 * times, 0)
        + found(150.0, 24.0, 168.0, 200 * times, 100 * times)
    )
  })

  expect (fits[0].energy - fits[1].energy).abs() < 1e-7
}

fn expect_same_fit(a: Fit, b: Fit) {
  expect (a.energy - b.energy).abs() < 1e-7 and (a.energy_error - b.energy_error).abs() < 1e-7
  expect (a.shape - b.shape).abs() < 1e-7
  expect ((a.shape_error else 0.0) - (b.shape_error else 0.0)).abs() < 1e-7
}

test "a very short gap gives the fit of failures at that hour" (seed: u32) {
  var rng = random.new(seed)
  log = simulated_log(edit rng, 1.0, 0.5 + rng.float() * 2.0, 30, 2000.0)
  share = each(1.0 - 1e-9, 1.0 - 1e-13, 1.0.nextafter(0.0))
  readings = log.flat_map(line => {
    found(line.oven, line.hours * share, line.hours, line.failed(), line.still_running)
  })

  expect_same_fit(fit(readings), fit(log))
}

// ---- The energy has to be positive ----

test "an energy is given if it would print as 0.0001 or more, even from ovens that are close" {
  energy = each(0.0000501, 0.001, 0.02, 0.3, 5.0)
  fitted = fit(log_with_energy(energy, each(105.0, 150.0)))
  expect (fitted.energy - energy).abs() < 1e-7
}

expect fit(log_with_energy(each(0.0000499, 1e-6, 0.0, -1e-6, -0.7), 150.0)) fails :not_positive

test "units that last longer in a hotter oven are refused" {
  expect fit(failures(100.0, [1.0, 7.0]) + failures(150.0, [10.0, 70.0])) fails :not_positive
}

test "ovens with the same lives are refused, whichever way the rounding falls" (
  others: List<u8>,
  degrees_apart: u8,
) {
  times: List<Hours> = [3.0, 40.0] + others.map(n => F64(n) + 0.1)
  hotter = 105.0 + F64(degrees_apart)
  expect fit(failures(100.0, times) + failures(hotter, times.reversed())) fails :not_positive
}

// ---- Any log at all ----

test "any log gives a refusal or a fit made of finite numbers" (observations: List<Observation>) {
  fitted = fit(observations) catch _ { return }
  for number in [fitted.energy_error, fitted.shape, fitted.fitted_shape_error()] {
    expect number.is_finite() and number > 0.0
  }
}
