// Survivors that were too cold to age tell nothing, and are far from the other units on the cold
// axis. They mustn't move a fit, stop one, or make one where there's no peak.
import random
import server/scenarios { CommandResult, run_command }
import ./fit { expect_settles, fit }
import ./log_helpers {
  any_count, any_hours, any_ovens, any_shape, failures, found, log_with_energy, survivors,
}
import ./main { with_tool }
import ./plain_model { energy_between, oven_with_failures, plain_coldness }
import ./units { Celsius, GivenShape }

test "a survivor that was too cold to age leaves the fit as it was" {
  oven = each(-200.0, -273.0, -273.149999, -273.14999999999)
  log = log_with_energy(0.7, 150.0) + survivors(oven, 1.0, 1)
  expect (fit(log).energy - 0.7).abs() < 1e-7
}

test "a unit that was too cold to age leaves a fit of readings as it was" {
  log = found(105.0, 0.0, 24.0, 2, 0)
    + found(105.0, 24.0, 168.0, 3, 200)
    + found(150.0, 0.0, 24.0, 15, 0)
    + found(150.0, 24.0, 168.0, 20, 100)
  cold = found(each(-200.0, -273.0, -273.149999, -273.14999999999), 0.0, each(1.0, 500.0), 0, 1)
  shape: GivenShape? = each(none, 0.01, 0.5, 10.0)
  expect (fit(log + cold, shape).energy - fit(log, shape).energy).abs() < 1e-6
}

test "cold survivors never stop a fit, and leave it as it was if they couldn't age" (seed: u32) {
  var rng = random.new(seed)
  cold: Celsius = each(25.0, -40.0, -196.0, -273.0)
  for _ in 0..20 {
    shape = any_shape(edit rng)
    ovens = any_ovens(edit rng, 2).map(oven => oven_with_failures(edit rng, oven, shape))
    (hours, count) = (any_hours(edit rng), any_count(edit rng))
    log = ovens[0].lines + ovens[1].lines + survivors(cold, hours, count)
    expect_settles(log, shape)

    energy = energy_between(ovens[0], ovens[1], shape)
    slowdown = energy * (plain_coldness(cold) - plain_coldness(ovens[0].oven))
    expected_failures = F64(count) * (ovens[0].log_rate + shape * (hours.ln() - slowdown)).exp()
    if energy > 0.0001 and expected_failures < 1e-20 {
      expect (fit(log, shape).energy / energy - 1.0).abs() < 1e-6
    }
  }
}

test "survivors that were too cold to age don't stop a fit at a steep shape" with scenarios {
  log = """
    150, 12.2, 0
    150, 14.7, 0
    180.6, 0.135, 0
    180.0, 0.178, 0
    179.6, 0.185, 0
    179.7, 0.266, 0
    179.6, 0.356, 195
    170, 0.014, 0
    170, 0.0239, 0
    169.8, 0.0251, 99997

    """

  fitted = """
    Activation energy: 1.8391 eV (standard error 0.0389, 95% interval 1.7628 to 1.9153)
    Weibull shape: 10.0000 (given)

    """

  with_tool(() => {
    expect run_command("--shape 10", input: log).stdout.ends_with(fitted)
    expect run_command("--shape 10", input: "{log}-40, 8760, 10000, no failure\n")
      == CommandResult {
        stdout: "Lines: 11 used, 0 rejected\nUnits: 10 failed, 110192 still running\n\n{fitted}",
      }
  })
}

// Rounding error would pass for a peak in each of these, if the search let the shape reach
// trillions.
test "lives with no scatter don't settle beside cold survivors either" {
  log = each(
    failures(100.0, [262.0])
      + failures(105.0, [8.26])
      + survivors(0.0, 96.0, 1)
      + survivors(-55.0, 24.0, 2),
    failures(70.0, [500.0]) + failures(110.0, [96.0, 96.0]) + survivors(-40.0, 168.0, 100),
  )
  expect fit(log) fails :unsettled
}
