// A fit needs failures that are at least 5 °C apart.
import random
import server/scenarios { CommandResult, run_command }
import ./fit { fit }
import ./log_helpers { any_hours, failures, found, survivors }
import ./main { expect_refusal, one_year, too_close, with_tool }
import ./model { Model }
import ./plain_model { plain_coldness }
import ./search
import ./units { GivenShape, Hours }

// ---- Which units count ----

expect fit([]) fails :no_failures
expect fit(survivors(100.0, 5.0, 9) + survivors(150.0, 5.0, 9)) fails :no_failures

expect fit(failures(150.0, [1.0, 2.0]) + survivors(100.0, 5.0, 9)) fails :one_temperature

test "a reading with 0 failed is no failure at that temperature" {
  expect fit(found(105.0, 0.0, 24.0, 0, each(0, 9))) fails :no_failures
  expect fit(
    found(105.0, 0.0, 168.0, 0, 200) + found(150.0, 24.0, 168.0, 5, 189)
  ) fails :one_temperature
}

test "survivors, readings with 0 failed and rejected lines don't widen the gap" with scenarios {
  log = """
    123.2, 168, 19800, 200 failed since 0
    128.1, 168, 19740, 260 failed since 0
    85, 168, 500, no failure
    105, 168, 50, 0 failed since 0
    150, 0, 0

    """

  with_tool(() => {
    run = run_command("{one_year} --shape 1", input: log)
    expect run.exit_code == 3 and run.stderr.contains("at least 5 °C apart")
    expect run.stdout == "Lines: 4 used, 1 rejected\nUnits: 460 failed, 40090 still running\n"
  })
}

// ---- Where the line is drawn ----

fn log_with_gap(degrees: F64) -> List<Observation> {
  failures(125.0, [10.0, 70.0]) + failures(125.0 + degrees, [1.0, 7.0])
}

expect fit(log_with_gap(each(0.0000136, 0.0000137, 4.9, 4.9999999999999))) fails :one_temperature
expect fit(log_with_gap(5.0)).energy > 0.0

// Returns the temperature that a log writes with these digits, `places` of them after the point.
fn written(digits: Int, places: Int) -> Celsius {
  "{digits}e-{places}".to_float() else panic("that's a number")
}

// The gap is worked out in whole numbers, so this doesn't share the program's rounding.
test "failures are at two temperatures just when they're 5 °C apart as written" (seed: u32) {
  var rng = random.new(seed)
  for _ in 0..50 {
    places = rng.below(13)
    degree = 10.pow(places)

    // Floats are spaced differently on each side of a power of two, so many gaps straddle one.
    near = if rng.below(2) == 0 { 2.pow(rng.below(10)) } else { rng.below(1000) - 260 }
    coolest = near * degree - rng.below(5 * degree)
    gap = [5 * degree, 5 * degree - 1, rng.below(10 * degree)][rng.below(3)]
    var log = survivors(written(coolest - 5 * degree, places), 168.0, 9)
      + found(written(coolest + 20 * degree, places), 0.0, 1.0, 0, 9)
    for above in [0, gap, rng.below(gap + 1)] {
      (oven, hours) = (written(coolest + above, places), any_hours(edit rng))
      log += if rng.below(2) == 0 { failures(oven, [hours]) } else { found(oven, 0.0, hours, 3, 9) }
    }

    rng.shuffle(edit log)
    shape: GivenShape? = if rng.below(2) == 0 { none } else { 1.0 }
    var is_one_oven = false
    _ = fit(log, shape) catch refusal { is_one_oven = refusal is :one_temperature }
    expect is_one_oven == (gap < 5 * degree)
  }
}

// As floats, these two temperatures are a little less than 5 apart.
test "failures that are exactly 5 °C apart as written are fitted" with scenarios {
  log = "123.2, 168, 19800, 200 failed since 0\n128.2, 168, 19740, 260 failed since 0\n"
  with_tool(() => {
    expect run_command("{one_year} --shape 1", input: log) == CommandResult {
      stdout: """
        Lines: 2 used, 0 rejected
        Units: 460 failed, 39540 still running

        Activation energy: 0.7235 eV (standard error 0.2579, 95% interval 0.2181 to 1.2288)
        Weibull shape: 1.0000 (given)

        To cover 8760 field hours at 55 °C:
        Oven °C  Acceleration  Minutes
          123.2         81.63     6439
          128.2        106.28     4946

        """,
    }
  })
}

// ---- Ovens that are too close ----

// One oven at 125 °C, with each failure at what a sensor read.
const noisy_oven = """
  125.2, 0.8, 0
  124.9, 5.2, 0
  125.3, 21, 0
  125.1, 47.5, 0
  125.2, 96, 0
  125.1, 151, 0
  125, 168, 194, no failure

  """

test "one oven whose failures have their measured temperatures gets no fit" with scenarios {
  with_tool(() => {
    expect_refusal(
      "{one_year} --confidence 99{each("", " --shape 0.5")}",
      noisy_oven,
      6,
      194,
      too_close,
    )
  })
}

// README.md gives this as a limit of the rule.
test "an oven that lost every unit at once counts toward the gap, and can let noise through"
    with scenarios {
  with_tool(() => {
    log = "{noisy_oven}150, 24, 0, 5 failed since 0\n"
    run = run_command("{one_year} --confidence 99 --oven 125", input: log)
    expect run.exit_code == 0 and run.stderr == ""
    expect run.stdout.contains("Activation energy: 389.1735 eV") and run.stdout.ends_with(" 1\n")
  })
}

test "the same lives in ovens that differ by a rounding error are refused" {
  times: List<Hours> = [10.0, 70.0, 900.0]
  expect fit(failures(125.0, times) + failures(125.00000000000006, times)) fails :one_temperature
}

test "an energy of zero is never given as positive, however close the ovens are" (seed: u32) {
  var rng = random.new(seed)
  times: List<Hours> = List.filled_by(2 + rng.below(3), _ => 10.0.pow(rng.float() * 4.0 - 1.0))
  cooler = each(125.0, 200_000.0, 1e9, 1e300)
  for digits in -1..=14 {
    hotter = cooler + 4.0 * (1.0 + rng.float()) / 10.0.powi(digits)
    log = failures(cooler, times) + failures(hotter, times + times)
    if hotter - cooler >= 5.0 and cooler <= 200_000.0 {
      expect fit(log) fails :not_positive
    } else {
      expect fit(log) fails :one_temperature
    }
  }
}

// ---- The search itself doesn't need the gap ----

// `fit` refuses failures that are close together, but a log that passes may still rest on them. So
// this runs the search alone.
fn energy_at_peak(log: [Observation]) -> F64 {
  estimate = search.estimate(Model.new(log), none) else panic("the search didn't settle")
  estimate.energy
}

// The energy is from a separate program, which worked to 80 digits.
test "ovens that are hundredths of a degree apart are refused, though the search settles" {
  log = failures(150.02, [0.4])
    + failures(149.99, [0.6])
    + failures(150.0, [2.2])
    + survivors(150.0, 24.0, 4997)
  expect fit(log) fails :one_temperature
  expect (energy_at_peak(log) - 17_592.3116).abs() < 0.0001
}

// With two ovens, the lives decide how much faster the hotter one is, and the temperatures only
// decide what energy that takes. This returns the log of that speedup.
fn log_speedup(seed: u32, hotter: Celsius) -> F64 {
  var rng = random.new(seed), log = List<Observation>()
  for oven in [125.0, hotter] {
    log += failures(oven, List.filled_by(2, _ => 10.0.pow(rng.float() * 4.0 - 1.0)))
    log += survivors(oven, 10.0.pow(rng.float() * 4.0 - 1.0), 10.pow(rng.below(10)))
  }

  energy_at_peak(log) * (plain_coldness(125.0) - plain_coldness(hotter))
}

test "how far apart the ovens are has no say in whether the search settles" (seed: u32) {
  narrow = log_speedup(seed, 125.0 + each(5.0, 1.0, 0.01, 0.0001))
  expect (narrow - log_speedup(seed, 150.0)).abs() < 1e-6
}
