import random
import ./failure_log { Count, Reading }
import ./log_helpers {
  any_count, any_hours, any_ovens, any_shape, as_readings, failures, found, log_with_energy,
  simulated_log, simulated_readings, survivors,
}
import ./plain_model {
  boltzmann, energy_between, oven_with_failures, oven_with_one_gap, plain_coldness,
  plain_likelihood_of_readings, plain_log_likelihood,
}
import ./units { Celsius, Hours }

// Returns a fit for the tests of other modules, to which only the energy and its error matter.
pub fn fit_of(energy: Energy, energy_error: F64 = 0.1) -> Fit {
  Fit { energy, energy_error, shape: 1.0, shape_error: 0.1 }
}

fn Fit.fitted_shape_error(self) -> F64 { @shape_error else panic("the shape was fitted") }

// Nelson and Hahn's life test of motor insulation. The textbook fit has a slope of 9.72 against
// 1000/T, which is 0.838 eV, and a scale of 0.325, which is a shape of 3.07.
test "the classic motorette data gives the textbook fit" {
  fitted = fit(
    survivors(150.0, 8064.0, 10)
      + failures(170.0, [1764.0, 2772.0, 3444.0, 3542.0, 3780.0, 4860.0, 5196.0])
      + survivors(170.0, 5448.0, 3)
      + failures(190.0, [408.0, 408.0, 1344.0, 1344.0, 1440.0])
      + survivors(190.0, 1680.0, 5)
      + failures(220.0, [408.0, 408.0, 504.0, 504.0, 504.0])
      + survivors(220.0, 528.0, 5)
  )
  expect (fitted.energy - 0.838).abs() < 0.0005
  expect (fitted.shape - 3.07).abs() < 0.005
}

test "lives that are ten times shorter give exactly the energy that explains it" {
  fitted = fit(failures(100.0, [10.0, 70.0, 900.0]) + failures(150.0, [1.0, 7.0, 90.0]))
  expected = boltzmann * 10.0.ln() / (1.0 / 373.15 - 1.0 / 423.15)
  expect (fitted.energy - expected).abs() < 1e-8
}

test "an energy is given if it would print as 0.0001 or more, even from ovens that are close" {
  energy = each(0.0000501, 0.001, 0.02, 0.3, 5.0)
  fitted = fit(log_with_energy(energy, each(105.0, 150.0)))
  expect (fitted.energy - energy).abs() < 1e-7
}

expect fit(log_with_energy(each(0.0000499, 1e-6, 0.0, -1e-6, -0.7), 150.0)) fails :not_positive

test "survivors count the same on a failure's line as on their own" {
  rest = failures(100.0, [10.0, 70.0]) + failures(150.0, [1.0, 7.0])
  together =
    fit(rest + [Observation { oven: 100.0, hours: 90.0, still_running: 8, finding: :failure }])
  apart = fit(rest + failures(100.0, [90.0]) + survivors(100.0, 90.0, 8))
  expect (together.energy - apart.energy).abs() < 1e-8
  expect (together.energy_error - apart.energy_error).abs() < 1e-8
}

test "a crowd of survivors counts the same on one line as on a thousand" {
  rest = failures(100.0, [10.0, 70.0]) + failures(150.0, [1.0, 7.0])
  together = fit(rest + survivors(100.0, 90.0, 5_000_000))
  apart = fit(rest + List.filled(1000, survivors(100.0, 90.0, 5000)[0]))
  expect (together.energy - apart.energy).abs() < 1e-7
}

test "lives with no scatter don't settle, since the shape grows without end" {
  expect fit(failures(100.0, [50.0]) + failures(150.0, [5.0])) fails :unsettled
  expect fit(failures(100.0, [50.0, 50.0]) + failures(150.0, [5.0, 5.0])) fails :unsettled
  expect fit(
    failures(100.0, [168.0]) + failures(150.0, [168.0, 168.0]) + survivors(100.0, 168.0, 9)
  ) fails :unsettled
}

test "one life in each of two ovens never passes for a peak, whatever the rounding" (seed: u32) {
  var rng = random.new(seed), log = List<Observation>()
  for oven in [85.0 + rng.float() * 35.0, 125.0 + rng.float() * 100.0] {
    life = 10.0.pow(rng.float() * 8.0 - 3.0)
    for _ in 0..=rng.below(3) { log += failures(oven, [life]) }
    if rng.below(2) == 0 { log += survivors(oven, life, 10.pow(rng.below(5))) }
  }

  expect fit(log) fails :unsettled
}

test "units that last longer in a hotter oven are refused" {
  expect fit(failures(100.0, [1.0, 7.0]) + failures(150.0, [10.0, 70.0])) fails :not_positive
}

test "ovens with the same lives are refused, whichever way the rounding falls" (
  others: List<u8>,
  degrees_apart: u8,
) {
  times: List<Hours> = [3.0, 40.0] + others.map(n => F64(n) + 0.1)
  hotter = 105.0 + F64(degrees_apart)
  expect fit(failures(100.0, times) + failures(hotter, times.reversed())) fails :not_positive
}

test "any log gives a refusal or a fit made of finite numbers" (observations: List<Observation>) {
  fitted = fit(observations) catch _ { return }
  for number in [fitted.energy_error, fitted.shape, fitted.fitted_shape_error()] {
    expect number.is_finite() and number > 0.0
  }
}

test "the fit is the plain likelihood's peak, and its errors match that peak's width" (seed: u32) {
  var rng = random.new(seed)
  log = simulated_log(edit rng, 0.8 + rng.float() * 0.4, 0.5 + rng.float() * 2.0, 60, 2000.0)
  expect_peak(fit(log), (energy, shape) => plain_log_likelihood(log, energy, shape))
}

fn expect_peak(fitted: Fit, log_likelihood: fn(F64, F64) -> F64) {
  // The likelihood on a grid around the fit, whose spacing is a hundredth of a standard error.
  offsets = [-0.01, 0.0, 0.01]
  grid = offsets.map(a => offsets.map(b => {
    log_likelihood(
      fitted.energy + a * fitted.energy_error,
      fitted.shape + b * fitted.fitted_shape_error(),
    )
  }))

  expect (grid[2][1] - grid[0][1]).abs() / 0.02 < 1e-4
  expect (grid[1][2] - grid[1][0]).abs() / 0.02 < 1e-4

  // In units of standard errors, both variances should be 1.
  by_energy = (2.0 * grid[1][1] - grid[2][1] - grid[0][1]) / 1e-4
  by_shape = (2.0 * grid[1][1] - grid[1][2] - grid[1][0]) / 1e-4
  mixed = (grid[2][0] + grid[0][2] - grid[2][2] - grid[0][0]) / 4e-4
  determinant = by_energy * by_shape - mixed * mixed
  expect by_energy > 0.0
  expect (by_shape / determinant - 1.0).abs() < 1e-3
  expect (by_energy / determinant - 1.0).abs() < 1e-3
}

test "about 95% of intervals hold the true energy, for early failures" {
  var rng = random.new(1), hits = 0
  for _ in 0..1000 {
    fitted = fit(simulated_log(edit rng, 0.7, 0.5, 200, 168.0))
    if (fitted.energy - 0.7).abs() <= 1.96 * fitted.energy_error { hits += 1 }
  }

  expect 930 <= hits <= 970
}

// Two different lives in one oven and a failure in another are enough for a peak to exist.
test "a log that has a peak settles, however lopsided it is" (seed: u32) {
  var rng = random.new(seed)
  shortest = 10.0.pow(rng.float() * 6.0 - 3.0)
  var log = failures(125.0, [shortest, shortest * (1.01 + rng.float() * 100.0)])
  for oven in [85.0 + rng.float() * 39.0, 130.0 + rng.float() * 100.0] {
    log += failures(oven, [10.0.pow(rng.float() * 8.0 - 3.0)])
    log += survivors(oven, 10.0.pow(rng.float() * 8.0 - 3.0), 10.pow(rng.below(10)))
  }

  expect_settles(log, none)
}

// Newton's full step overshoots badly on these, so they settle in time only if each step's length
// is chosen well. The energies are from a slower search, which took over 350 steps.
test "a log whose lives are almost all the same still settles" {
  first = fit(
    failures(106.0, [1085.8, 1086.8858])
      + survivors(106.0, 1086.8858, 1_000_000)
      + failures(111.0, [1085.8])
      + survivors(-6.0, 3.79897, 1)
      + survivors(29.0, 1334.9764, 1000)
  )
  expect (first.energy - 0.0263).abs() < 0.00005

  second = fit(
    failures(116.0, [5608.5, 5614.1085])
      + survivors(116.0, 5614.1085, 1_000_000)
      + failures(121.0, [5608.5])
      + survivors(-7.0, 8755.325, 100)
      + survivors(31.0, 2.78, 10)
      + survivors(103.0, 9.36, 1000)
  )
  expect (second.energy - 0.0321).abs() < 0.00005
}

test "one reading since 0, at the same hour in every oven, doesn't settle" (seed: u32) {
  var rng = random.new(seed), log = List<Observation>()
  hours = any_hours(edit rng)
  for oven in any_ovens(edit rng, each(2, 3, 5)) {
    log += found(oven, 0.0, hours, any_count(edit rng), any_count(edit rng))
  }

  expect fit(log) fails :unsettled
}

test "two ovens with one reading each don't settle, at any hours" (seed: u32) {
  var rng = random.new(seed), log = List<Observation>()
  for oven in any_ovens(edit rng, 2) {
    log += found(oven, 0.0, any_hours(edit rng), any_count(edit rng), any_count(edit rng))
  }

  expect fit(log) fails :unsettled
}

test "failures that are all at the first reading, or all at the last, don't settle" (seed: u32) {
  var rng = random.new(seed), log = List<Observation>()
  hours = [0.0, 24.0, 48.0, 168.0]
  failing = each(1, 3)
  for oven in any_ovens(edit rng, each(2, 3)) {
    for i in 1..=3 {
      failed = if i == failing { any_count(edit rng) } else { 0 }
      running = if i == 3 or rng.below(2) == 0 { any_count(edit rng) } else { 0 }
      log += found(oven, hours[i - 1], hours[i], failed, running)
    }
  }

  expect fit(log) fails :unsettled
}

// In each oven, one group is read once at 24 hours, and another once at a later hour. The same
// share of both has failed, but for `extra` more failures per thousand units at the later hour.
fn two_groups(edit rng: random.Rng, later: Hours, extra: Int) -> List<Observation> {
  var log = List<Observation>(), failed = 10
  size = 10.pow(rng.below(7))

  // If this ratio varied, an oven that's off the Arrhenius line would pass for an effect of time.
  later_size = size * (1 + rng.below(5))
  for oven in any_ovens(edit rng, 2 + rng.below(2)) {
    failed += 10 + rng.below(300)
    log += found(oven, 0.0, 24.0, failed * size, (1000 - failed) * size)
    log += found(
      oven,
      0.0,
      later,
      (failed + extra) * later_size,
      (1000 - failed - extra) * later_size,
    )
  }

  log
}

test "a peak at a shape of zero or less doesn't settle, whatever the rounding" (seed: u32) {
  var rng = random.new(seed)
  extra = each(0, -5)
  for digits in -3..=14 {
    expect fit(two_groups(edit rng, 24.0 + 10.0.powi(-digits), extra)) fails :unsettled
  }
}

test "readings since 0 are fitted if more had failed at the later hour" (seed: u32) {
  var rng = random.new(seed)
  expect fit(two_groups(edit rng, 168.0, each(1, 50))).shape > 0.0005
}

test "holding the shape where it was fitted gives the same energy, and no wider error" (seed: u32) {
  var rng = random.new(seed)
  log = simulated_log(edit rng, 1.0, 0.5 + rng.float() * 2.0, 60, 2000.0)
  free = fit(log)
  held = fit(log, free.shape)
  expect (held.energy - free.energy).abs() < 1e-7 and held.energy_error <= free.energy_error
}

test "a given shape lifts no other refusal" {
  expect fit(survivors(100.0, 5.0, 9), 0.5) fails :no_failures
  expect fit(
    failures(125.0, [1.0]) + survivors(100.0, 5.0, 9) + survivors(150.0, 5.0, 9),
    0.5,
  ) fails :one_temperature
  expect fit(log_with_energy(each(0.0, -0.7), 150.0), each(0.01, 1.0)) fails :not_positive
}

// Failures at known hours in two ovens are enough for a peak to exist at any shape.
test "a log settles at any given shape, however badly that suits it" (seed: u32) {
  var rng = random.new(seed), log = List<Observation>()
  for oven in any_ovens(edit rng, 3) {
    hours = any_hours(edit rng)
    log += failures(oven, [any_hours(edit rng), any_hours(edit rng)])
    log += found(oven, hours * rng.float(), hours, rng.below(20), rng.below(1000))
  }

  expect_settles(log, each(0.01, 3.0, 30.0, 100.0))
}

// These figures are from a separate program, which worked to 60 digits.
test "readings are fitted at the steepest shape that may be given" {
  fitted = fit(
    found(105.0, 0.0, 24.0, 3, 0)
      + found(105.0, 24.0, 168.0, 2, 40)
      + found(150.0, 0.0, 1.0, 9, 0)
      + found(150.0, 1.0, 6.0, 11, 0),
    100.0,
  )
  expect (fitted.energy - 1.5749609).abs() < 1e-7 and (fitted.energy_error - 0.0017186).abs() < 1e-7
}

test "readings are fitted at the plain likelihood's peak, with errors to match" (seed: u32) {
  set_time_limit(120s)
  var rng = random.new(seed)
  log = simulated_readings(edit rng) + failures(125.0, [700.0]) + found(125.0, 200.0, 900.0, 2, 3)
  fitted = fit(log)
  expect_peak(fitted, (energy, shape) => plain_likelihood_of_readings(log, energy, shape))

  // At another shape, the energy is the peak of that slice, and its error is that slice's width.
  held = fit(log, fitted.shape * 1.1)
  [below, at, above] = [-0.01, 0.0, 0.01].map(offset => {
    plain_likelihood_of_readings(log, held.energy + offset * held.energy_error, held.shape)
  }) else panic("there are three offsets")

  expect (above - below).abs() / 0.02 < 1e-4
  expect ((2.0 * at - above - below) / 1e-4 - 1.0).abs() < 1e-3
}

test "about 95% of intervals hold the true energy, for early failures found at readings" {
  var rng = random.new(1), hits = 0
  for _ in 0..1000 {
    fitted =
      fit(as_readings(simulated_log(edit rng, 0.7, 0.5, 200, 168.0), [24.0, 48.0, 96.0, 168.0]))
    if (fitted.energy - 0.7).abs() <= 1.96 * fitted.energy_error { hits += 1 }
  }

  expect 930 <= hits <= 970
}

fn expect_same_fit(a: Fit, b: Fit) {
  expect (a.energy - b.energy).abs() < 1e-7 and (a.energy_error - b.energy_error).abs() < 1e-7
  expect (a.shape - b.shape).abs() < 1e-7
  expect ((a.shape_error else 0.0) - (b.shape_error else 0.0)).abs() < 1e-7
}

test "a very short gap gives the fit of failures at that hour" (seed: u32) {
  var rng = random.new(seed)
  log = simulated_log(edit rng, 1.0, 0.5 + rng.float() * 2.0, 30, 2000.0)
  share = each(1.0 - 1e-9, 1.0 - 1e-13, 1.0.nextafter(0.0))
  readings = log.flat_map(line => {
    found(line.oven, line.hours * share, line.hours, line.failed(), line.still_running)
  })

  expect_same_fit(fit(readings), fit(log))
}

test "splitting readings and reordering lines leave the fit as it was" (seed: u32) {
  var rng = random.new(seed), pieces = List<Observation>()
  log = simulated_readings(edit rng) + found(125.0, 200.0, 900.0, 7, 30)
  for line in log {
    :reading(Reading { failed, since }) = line.finding else {
      pieces.push(line)
      continue
    }

    (some_failed, some_running) = (rng.below(failed + 1), rng.below(line.still_running + 1))
    for _ in 0..some_failed { pieces += found(line.oven, since, line.hours, 1, 0) }
    pieces += found(line.oven, since, line.hours, 0, some_running)
    pieces += found(
      line.oven,
      since,
      line.hours,
      failed - some_failed,
      line.still_running - some_running,
    )
  }

  rng.shuffle(edit pieces)
  shape: GivenShape? = each(none, 0.7)
  expect fit(pieces, shape) == fit(log, shape)
}

test "a reading with no units changes nothing, however far it is from the rest" (
  oven: Celsius,
  hours: Hours,
) {
  log = log_with_energy(0.7, 150.0) + found(125.0, 5.0, 50.0, 3, 2)
  expect fit(found(oven, 0.0, hours, 0, 0) + log) == fit(log)
}

test "counts as large as they may be give the same energy as small ones in proportion" {
  fits = [1, Int.max_value() / 200].map(times => {
    fit(
      found(105.0, 0.0, 24.0, 2 * times, 0)
        + found(105.0, 24.0, 168.0, 3 * times, 200 * times)
        + found(150.0, 0.0, 24.0, 150 * times, 0)
        + found(150.0, 24.0, 168.0, 200 * times, 100 * times)
    )
  })

  expect (fits[0].energy - fits[1].energy).abs() < 1e-7
}

test "any log gives a refusal or a finite fit at a given shape" (
  observations: List<Observation>,
  shape: GivenShape,
) {
  fitted = fit(observations, shape) catch _ { return }
  expect fitted.energy_error.is_finite() and fitted.energy_error > 0.0
}

// This log's peak is at 1.1241 eV, but it's so flat that the slopes also round to zero at 1.1272.
test "a level stretch of the likelihood isn't taken for its peak" {
  log = found(105.0, 24.0, 1000.0, 5, 0) + found(150.0, 8.0, 24.0, 100_000, 0)
  expect fit(log, 20.0) fails :unsettled_at_shape
}

// The steeper the shape, the flatter the peak between a reading's two hours.
test "however flat a peak is, any energy that's given is the peak's own" (seed: u32) {
  var rng = random.new(seed)
  shape = each(1.0, 10.0, 30.0, 100.0)
  for _ in 0..20 {
    ovens = any_ovens(edit rng, 2).map(oven => oven_with_one_gap(edit rng, oven, shape))
    fitted = fit(ovens[0].lines + ovens[1].lines, shape) catch refusal {
      expect refusal is :not_positive or shape > 1.0
      continue
    }

    expect (fitted.energy - energy_between(ovens[0], ovens[1], shape)).abs() < 0.00005
  }
}

// A search that ends at an energy that isn't positive has settled too.
pub fn expect_settles(log: [Observation], shape: GivenShape?) {
  _ = fit(log, shape) catch :not_positive { return }
}
