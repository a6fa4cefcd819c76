// An oven that had lost every unit by its first reading only bounds its lives from above. It may
// tell nothing, or be all that gives the likelihood a peak.
import random
import server/scenarios { CommandResult, run_command }
import ./failure_log { Observation }
import ./fit { expect_settles, fit }
import ./log_helpers {
  any_count, any_hours, any_ovens, any_shape, failures, found, log_with_energy, survivors,
}
import ./main { one_year, with_tool }
import ./units { GivenShape, Hours }

test "two ovens don't settle if one had lost every unit by its first reading" (seed: u32) {
  var rng = random.new(seed)
  (lost, other) = each((105.0, 150.0), (150.0, 105.0))
  log = found(lost, 0.0, any_hours(edit rng), any_count(edit rng), 0)
    + found(lost, 1e4, 2e4, 0, 0)
    + found(other, 0.0, 24.0, any_count(edit rng), 0)
    + found(other, 24.0, 168.0, any_count(edit rng), any_count(edit rng))
  expect fit(log) fails :unsettled
  expect fit(log, each(0.01, 0.5, 100.0)) fails :unsettled_at_shape
}

test "a third oven that lost every unit at once leaves the fit to the other two" {
  log = log_with_energy(0.7, 150.0)
  expect (fit(log + found(each(400.0, 1e300), 0.0, 1e300, 50, 0)).energy - 0.7).abs() < 1e-7
}

// Lives that differ by a twenty-thousandth have a shape of nearly 50,000.
test "a hot oven that was sure to lose every unit leaves even a steep fit as it was" (seed: u32) {
  var rng = random.new(seed)
  for _ in 0..20 {
    (life, speedup) = (1.0 + rng.float() * 100.0, 2.0 + rng.float() * 8.0)
    times: List<Hours> = [life, life * (1.0 + 0.00005 * 10.0.pow(rng.float() * 4.0))]
    log = failures(55.0, times) + failures(60.0, times.map(hours => hours / speedup))
    lost = found(150.0 + rng.float() * 100.0, 0.0, 168.0, any_count(edit rng), 0)
    expect (fit(log + lost).energy - fit(log).energy).abs() < 1e-6
  }
}

// Its likelihood is a straight slope on one side of a narrow bend, and level on the other.
fn lost_oven(edit rng: random.Rng) -> List<Observation> {
  found(150.0 + rng.float() * 100.0, 0.0, any_hours(edit rng), any_count(edit rng), 0)
}

// Two ovens that each have failures and survivors are enough for a peak at any shape.
test "a hot oven that lost every unit at once never stops a fit at a given shape" (seed: u32) {
  var rng = random.new(seed)
  for _ in 0..20 {
    var log = lost_oven(edit rng)
    for oven in any_ovens(edit rng, 2) {
      log += found(oven, 0.0, any_hours(edit rng), any_count(edit rng), any_count(edit rng))
    }

    expect_settles(log, any_shape(edit rng))
  }
}

// Only the hot oven keeps the cooler failures from turning the energy negative.
test "a hot oven that lost every unit at once can be all that holds the energy up" (seed: u32) {
  var rng = random.new(seed)
  shape: GivenShape? = each(none, 1.0)
  for _ in 0..20 {
    var log = lost_oven(edit rng) + survivors(85.0, 168.0, any_count(edit rng))
    for oven in [85.0] + List.filled_by(1 + rng.below(5), _ => 84.9 - rng.float()) {
      log += failures(oven, [1.0 + rng.float() * 160.0])
    }

    expect_settles(log, shape)
  }
}

const lost_at_once = """
  100, 8, 5, 1 failed since 0
  105, 500, 2649, 2351 failed since 0
  175, 8, 0, 5000 failed since 0

  """

const lost_beside_survivors = """
  84.9, 108, 0
  84.5, 47, 0
  85, 70, 0
  85, 159, 0
  84.9, 129, 0
  85, 168, 5000, no failure
  175, 48, 0, 5 failed since 0

  """

test "a log is fitted though its hottest oven lost every unit by its first reading" with scenarios {
  with_tool(() => {
    expect run_command("--shape 1", input: lost_at_once) == CommandResult {
      stdout: """
        Lines: 3 used, 0 rejected
        Units: 7352 failed, 2654 still running

        Activation energy: 1.5020 eV (standard error 0.2037, 95% interval 1.1028 to 1.9012)
        Weibull shape: 1.0000 (given)

        """,
    }

    expect run_command("{one_year} --oven 125", input: lost_beside_survivors) == CommandResult {
      stdout: """
        Lines: 7 used, 0 rejected
        Units: 10 failed, 5000 still running

        Activation energy: 1.0035 eV (standard error 0.4955, 95% interval 0.0324 to 1.9746)
        Weibull shape: 1.7113 (standard error 0.7652)

        To cover 8760 field hours at 55 °C:
        Oven °C  Acceleration  Minutes
            125        512.37     1026

        """,
    }
  })
}

test "logs whose hottest oven lost every unit give their known energies and errors" with scenarios {
  (arguments, log, energy) = each(
    (
      "--shape 3",
      "105, 24, 20\n125, 1000, 87, 913 failed since 0\n150, 48, 0, 1000 failed since 0\n",
      "2.0204 eV (standard error 0.0717,",
    ),
    (
      "--shape 3",
      "100, 8, 0\n105, 96, 37, 40 failed since 0\n175, 8, 0, 77 failed since 0\n",
      "0.6908 eV (standard error 0.0847,",
    ),
    ("--shape 1", lost_beside_survivors, "1.5803 eV (standard error 0.5778,"),
    (
      "",
      "125, 162, 0\n124.9, 139, 0\n125, 168, 5000, no failure\n150, 24, 0, 10 failed since 0\n",
      "1.8188 eV (standard error 0.5994,",
    ),
    (
      "",
      "85, 67, 0\n84.9, 133, 0\n85, 168, 1000, no failure\n150, 24, 0, 5 failed since 0\n",
      "1.3827 eV (standard error 1.1406,",
    ),
  )

  with_tool(() => {
    run = run_command(arguments, input: log)
    expect run.exit_code == 0 and run.stdout.contains("Activation energy: {energy}")
  })
}
