// Builds logs for the tests of the fit. Each line comes in a list, so that `+` joins them.
import random
import ./failure_log { Count, Observation, Reading }
import ./plain_model { boltzmann }
import ./units { Celsius, Hours }

pub fn failures(oven: Celsius, times: [Hours]) -> List<Observation> {
  times.map(hours => Observation { oven, hours, still_running: 0, finding: :failure })
}

pub fn survivors(oven: Celsius, hours: Hours, still_running: Count) -> List<Observation> {
  [Observation { oven, hours, still_running, finding: :no_failure }]
}

// A reading: `failed` units were found failed at `hours`, and `running` others were taken out.
pub fn found(
  oven: Celsius,
  since: F64,
  hours: Hours,
  failed: Count,
  running: Count,
) -> List<Observation> {
  [
    Observation {
      oven,
      hours,
      still_running: running,
      finding: :reading(Reading { failed, since }),
    },
  ]
}

// Returns a log whose lives at 100 °C and in a hotter oven differ by just what the energy explains.
pub fn log_with_energy(energy: F64, hotter: Celsius) -> List<Observation> {
  speedup = (energy / boltzmann * (1.0 / 373.15 - 1.0 / (hotter + 273.15))).exp()
  times: List<Hours> = [10.0, 70.0, 900.0]
  failures(100.0, times) + failures(hotter, times.map(hours => hours / speedup))
}

// ---- Random values ----

// Returns from 1 to a billion.
pub fn any_count(edit rng: random.Rng) -> Count { 1 + rng.below(10.pow(rng.below(10))) }

// Returns from 0.1 to 10,000.
pub fn any_hours(edit rng: random.Rng) -> Hours { 10.0.pow(rng.float() * 5.0 - 1.0) }

// Returns ovens from 85 °C up, each at least 5 °C above the last.
pub fn any_ovens(edit rng: random.Rng, count: Int) -> List<Celsius> {
  List.filled_by(count, i => 85.0 + 20.0 * F64(i) + rng.float() * 15.0)
}

// Returns a shape from anywhere in the range that may be given.
pub fn any_shape(edit rng: random.Rng) -> F64 { 0.01 * 10.0.pow(rng.float() * 4.0) }

// ---- Simulated burn-ins ----

// Draws lives for `unit_count` units in each of three ovens. The life scale is 1,000 hours at 125
// °C.
pub fn simulated_log(
  edit rng: random.Rng,
  energy: F64,
  shape: F64,
  unit_count: Int,
  run_hours: Hours,
) -> List<Observation> {
  var log = List<Observation>()
  for oven in [100.0, 125.0, 150.0] {
    life = 1000.0 * (energy / boltzmann * (1.0 / (oven + 273.15) - 1.0 / 398.15)).exp()
    lives = List.filled_by(unit_count, _ => life * (-rng.float().ln()).pow(1.0 / shape))
    ended = lives.filter(hours => hours < run_hours)
    for hours in ended { log += failures(oven, [hours]) }
    if ended.size < unit_count { log += survivors(oven, run_hours, unit_count - ended.size) }
  }

  log
}

// Returns what readings at these hours would have shown of a simulated log, with a line for each.
pub fn as_readings(log: [Observation], reading_hours: [Hours]) -> List<Observation> {
  var readings = List<Observation>()
  for oven in [100.0, 125.0, 150.0] {
    lives = log.filter(line => line.oven == oven and line.finding is :failure)
    var since = 0.0
    for hours in reading_hours {
      readings += found(oven, since, hours, lives.count(line => since < line.hours <= hours), 0)
      since = hours
    }
  }

  readings + log.filter(line => line.finding is :no_failure)
}

pub fn simulated_readings(edit rng: random.Rng) -> List<Observation> {
  log = simulated_log(edit rng, 0.8 + rng.float() * 0.4, 0.5 + rng.float() * 2.0, 100, 2000.0)
  as_readings(log, [100.0, 300.0, 1000.0, 2000.0])
}
