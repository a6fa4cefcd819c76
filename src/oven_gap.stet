// The 5 °C rule: a fit needs failures in two ovens that are clearly at different temperatures.
import ./failure_log { Observation }
import ./refusal { Refusal }
import ./units { Celsius }

// A smaller gap between two failures' temperatures, in °C, could be a sensor's noise.
const least_oven_gap = 5.0

// The energy's rounding error grows as the gap in coldness shrinks, and has to stay below
// `units.least_positive_energy`. Ovens that are 5 °C apart only come this close above 240,000 °C.
const coldness_tolerance = 1e-6

// Fails unless the log has failures, and the hottest and the coolest are far enough apart.
pub fn check_failures(observations: [Observation]) {
  claim (fails :no_failures) == not has_failures(observations)
  claim succeeds == has_two_ovens(observations)

  failures = observations.filter(each => each.failed() > 0)
  coolest = failures.min_by(each => each.oven) else fail Refusal.no_failures
  hottest = failures.max_by(each => each.oven) else fail Refusal.no_failures
  prove are_outermost_failures(coolest, hottest, observations)

  // A tie can be between 0 and -0, which are different floats.
  prove every a: Celsius, b: Celsius {
    if a == coolest.oven and b == hottest.oven {
      are_two_ovens(a, b) == are_two_ovens(coolest.oven, hottest.oven)
    }
  } by {
    equal_ovens_agree(a, b, coolest.oven, hottest.oven)
  }

  if not are_two_ovens(coolest.oven, hottest.oven) { fail Refusal.one_temperature }
}

fn are_two_ovens(coolest: Celsius, hottest: Celsius) -> Bool {
  claim if result { hottest - coolest >= 4.999999999 }
  claim if result { units.coldness(coolest) > units.coldness(hottest) + 1e-6 }
  claim if hottest - coolest >= 5.0 and units.coldness(coolest) > units.coldness(hottest) + 1e-6 {
    result
  }

  // Reading a temperature rounds it to a float, which leaves 123.2 and 128.2 just under 5 apart.
  rounding = (coolest.abs() + hottest.abs()) * (F64.epsilon() / 2.0)
  hottest - coolest >= least_oven_gap - rounding
    and units.coldness(coolest) > units.coldness(hottest) + coldness_tolerance
}

pub spec fn has_failures(observations: [Observation]) -> Bool {
  any each in observations { each.failed() > 0 }
}

pub spec fn has_two_ovens(observations: [Observation]) -> Bool {
  any coolest in observations {
    any hottest in observations {
      are_outermost_failures(coolest, hottest, observations)
        and are_two_ovens(coolest.oven, hottest.oven)
    }
  }
}

spec fn are_outermost_failures(
  coolest: Observation,
  hottest: Observation,
  log: [Observation],
) -> Bool {
  coolest.failed() > 0 and hottest.failed() > 0 and every each in log {
    if each.failed() > 0 { coolest.oven <= each.oven <= hottest.oven }
  }
}

proof fn equal_ovens_agree(a: Celsius, b: Celsius, c: Celsius, d: Celsius) {
  claim if a == c and b == d { are_two_ovens(a, b) == are_two_ovens(c, d) }
}
