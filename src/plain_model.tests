// The model again, in the textbook's terms, with no duals, axes or Newton steps. The tests compare
// the fit with it, so it shares no formula and no constant with the program.
import random
import ./failure_log { Observation, Reading }
import ./log_helpers { any_count, any_hours, failures, found, survivors }
import ./units { Celsius, Hours }

pub const boltzmann = 8.617333262e-5

pub fn plain_coldness(oven: Celsius) -> F64 { 1.0 / (boltzmann * (oven + 273.15)) }

// ---- The likelihood ----

// Returns the log-likelihood of a log without readings, at the best life scale, which has a closed
// form.
pub fn plain_log_likelihood(log: [Observation], energy: F64, shape: F64) -> F64 {
  var exposure = 0.0, failed = 0.0, total = 0.0
  for line in log {
    speedup = (energy / boltzmann * (1.0 / 398.15 - 1.0 / (line.oven + 273.15))).exp()
    aged = (line.hours * speedup).pow(shape)
    exposure += aged * F64(line.still_running)
    if line.finding is :failure {
      exposure += aged
      failed += 1.0
      total += (shape * aged / line.hours).ln()
    }
  }

  total + failed * (failed / exposure).ln() - failed
}

// Returns the log-likelihood of a log with readings. The life scale then has no closed form, so
// this narrows in on the best one.
pub fn plain_likelihood_of_readings(log: [Observation], energy: F64, shape: F64) -> F64 {
  var low = 500.0, high = 2000.0
  for _ in 0..60 {
    (left, right) = (low + (high - low) / 3.0, high - (high - low) / 3.0)
    if plain_at_life(log, energy, shape, left) < plain_at_life(log, energy, shape, right) {
      low = left
    } else {
      high = right
    }
  }

  plain_at_life(log, energy, shape, low)
}

fn plain_at_life(log: [Observation], energy: F64, shape: F64, life_at_125: F64) -> F64 {
  log.sum(line => {
    life = life_at_125 * (energy / boltzmann * (1.0 / (line.oven + 273.15) - 1.0 / 398.15)).exp()
    aged = (line.hours / life).pow(shape)
    of_failures = match line.finding {
      :failure => (shape * aged / line.hours).ln() - aged
      :reading(Reading { failed, since }) if failed > 0 =>
        F64(failed) * ((-(since / life).pow(shape)).exp() - (-aged).exp()).ln()
      :reading(_) | :no_failure => 0.0
    }

    of_failures - aged * F64(line.still_running)
  })
}

// ---- Closed forms for two ovens at a given shape ----

// With two ovens at a given shape, each oven's rate of failure is fitted alone. These are one
// oven's lines, and the log of the rate that makes them likeliest.
pub data SolvedOven { oven: Celsius, lines: List<Observation>, log_rate: F64 }

// Every unit failed between two hours.
pub fn oven_with_one_gap(edit rng: random.Rng, oven: Celsius, shape: F64) -> SolvedOven {
  (since, gap) = (any_hours(edit rng), 0.1 + rng.float() * 5.0)
  rise = shape * gap
  SolvedOven {
    oven,
    lines: found(oven, since, since * gap.exp(), any_count(edit rng), 0),
    log_rate: (rise / rise.expm1()).ln() - shape * since.ln(),
  }
}

// Its failures were at known hours, and its survivors were taken out at the last of those.
pub fn oven_with_failures(edit rng: random.Rng, oven: Celsius, shape: F64) -> SolvedOven {
  (last, running) = (any_hours(edit rng), any_count(edit rng))
  times: List<Hours> = List.filled_by(1 + rng.below(4), _ => last * (1.0 - rng.float() / 2.0))
  exposure = F64(running) + times.sum(hours => (hours / last).pow(shape))
  SolvedOven {
    oven,
    lines: failures(oven, times) + survivors(oven, last, running),
    log_rate: (F64(times.size) / exposure).ln() - shape * last.ln(),
  }
}

pub fn energy_between(cooler: SolvedOven, hotter: SolvedOven, shape: F64) -> F64 {
  coldness_gap = plain_coldness(cooler.oven) - plain_coldness(hotter.oven)
  (hotter.log_rate - cooler.log_rate) / (shape * coldness_gap)
}
