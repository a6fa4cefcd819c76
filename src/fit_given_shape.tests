// A shape that the user knows is held, and only the energy is fitted.
import random
import server/scenarios { CommandResult, run_command }
import ./failure_log { Observation }
import ./fit { expect_settles, fit }
import ./log_helpers {
  any_hours, any_ovens, failures, found, log_with_energy, simulated_log, survivors,
}
import ./main { expect_usage_error, one_year, read_once, with_tool }
import ./units { GivenShape }

// ---- The fit ----

test "holding the shape where it was fitted gives the same energy, and no wider error" (seed: u32) {
  var rng = random.new(seed)
  log = simulated_log(edit rng, 1.0, 0.5 + rng.float() * 2.0, 60, 2000.0)
  free = fit(log)
  held = fit(log, free.shape)
  expect (held.energy - free.energy).abs() < 1e-7 and held.energy_error <= free.energy_error
}

// These figures are from a separate program, which worked to 60 digits.
test "readings are fitted at the steepest shape that may be given" {
  fitted = fit(
    found(105.0, 0.0, 24.0, 3, 0)
      + found(105.0, 24.0, 168.0, 2, 40)
      + found(150.0, 0.0, 1.0, 9, 0)
      + found(150.0, 1.0, 6.0, 11, 0),
    100.0,
  )
  expect (fitted.energy - 1.5749609).abs() < 1e-7 and (fitted.energy_error - 0.0017186).abs() < 1e-7
}

// Failures at known hours in two ovens are enough for a peak to exist at any shape.
test "a log settles at any given shape, however badly that suits it" (seed: u32) {
  var rng = random.new(seed), log = List<Observation>()
  for oven in any_ovens(edit rng, 3) {
    hours = any_hours(edit rng)
    log += failures(oven, [any_hours(edit rng), any_hours(edit rng)])
    log += found(oven, hours * rng.float(), hours, rng.below(20), rng.below(1000))
  }

  expect_settles(log, each(0.01, 3.0, 30.0, 100.0))
}

test "any log gives a refusal or a finite fit at a given shape" (
  observations: List<Observation>,
  shape: GivenShape,
) {
  fitted = fit(observations, shape) catch _ { return }
  expect fitted.energy_error.is_finite() and fitted.energy_error > 0.0
}

test "a given shape lifts no other refusal" {
  expect fit(survivors(100.0, 5.0, 9), 0.5) fails :no_failures
  expect fit(
    failures(125.0, [1.0]) + survivors(100.0, 5.0, 9) + survivors(150.0, 5.0, 9),
    0.5,
  ) fails :one_temperature
  expect fit(log_with_energy(each(0.0, -0.7), 150.0), each(0.01, 1.0)) fails :not_positive
}

// ---- The --shape option ----

test "a known shape gives one reading in each oven a fit, and the last one counts" with scenarios {
  arguments = "{each("", "--shape 2 ")}{one_year} --oven 140 --oven 125 --shape 0.5"
  with_tool(() => {
    expect run_command(arguments, input: read_once) == CommandResult {
      stdout: """
        Lines: 3 used, 0 rejected
        Units: 93 failed, 2907 still running

        Activation energy: 1.0913 eV (standard error 0.1826, 95% interval 0.7335 to 1.4492)
        Weibull shape: 0.5000 (given)

        To cover 8760 field hours at 55 °C:
        Oven °C  Acceleration  Minutes
            125        884.64      595
            140       2807.40      188

        """,
    }
  })
}

test "a shape can be given for a log without readings" with scenarios {
  log = "100, 100, 0\n100, 300, 8\n150, 10, 0\n150, 20, 0\n150, 40, 1\n"
  with_tool(() => {
    expect run_command("--field-hours 1000 --use-temp 55 --shape 1", input: log) == CommandResult {
      stdout: """
        Lines: 5 used, 0 rejected
        Units: 5 failed, 9 still running

        Activation energy: 0.9912 eV (standard error 0.2484, 95% interval 0.5043 to 1.4781)
        Weibull shape: 1.0000 (given)

        To cover 1000 field hours at 55 °C:
        Oven °C  Acceleration  Minutes
            100         68.52      876
            150       2616.27       23

        """,
    }
  })
}

test "a shape has to be from 0.01 to 100" with scenarios {
  with_tool(() => {
    for shape in ["0.0099", "100.01", "0", "-1", "nan", "inf", "half", "", "1 --shape 0"] {
      expect_usage_error("--shape {shape}", "--shape")
    }

    for shape in ["0.0100", "100.0000"] {
      run = run_command("--shape {shape}", input: read_once)
      expect run.exit_code == 0 and run.stdout.ends_with("Weibull shape: {shape} (given)\n")
    }
  })
}
