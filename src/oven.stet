// Converts a required field life to minutes in an oven. The rules that compare two times are in
// oven_rules.stet, and the steps of the proofs are in oven_lemmas.stet.
import ./confidence { Confidence, energy_for }
import ./fit { Fit }
import ./growth
import ./units { Celsius, Energy, coldness }

part oven_rules, oven_lemmas

// Much more than this would be too many minutes for a float to hold.
pub type FieldHours = F64 where 0.0 < it <= 1e306, "has to be above zero, and at most 1e306"

pub data Requirement {
  field_hours: FieldHours,
  use_temperature: Celsius,
  confidence: Confidence? = none,
}

// Past this, a float can't tell one minute from the next.
pub const max_minutes = 1 << 53

pub data Run { oven: Celsius, energy: Energy, acceleration: F64, minutes: Int? }

pub data TooUncertain {}

// Returns a run for each different oven, coolest first.
pub fn schedule(fitted: Fit, need: Requirement, ovens: [Celsius]) -> List<Run> {
  // It's refused only if one of these ovens has no energy to be timed from.
  claim fails == any oven in ovens {
    energy_for(fitted, need.confidence, need.use_temperature, oven) is none
  }

  // No oven is left out, made up, repeated or out of order.
  claim if succeeds {
    every oven in ovens {
      any run in result { run.oven == oven }
    }
  }

  claim if succeeds {
    every run in result {
      any oven in ovens { run.oven == oven }
    }
  }

  claim if succeeds {
    every i in 1..result.size { result[i - 1].oven < result[i].oven }
  }

  // Each has its own time, beside the energy and the acceleration that it was worked out from.
  claim if succeeds {
    every run in result { is_timed_from(fitted, need, run) }
  }

  var settings = ovens.sorted_by(oven => oven)
  settings.dedup()
  settings.map(oven => {
    energy = energy_for(fitted, need.confidence, need.use_temperature, oven)
      else fail TooUncertain {}
    Run {
      oven,
      energy,
      acceleration: acceleration(energy, need.use_temperature, oven),
      minutes: minutes_needed(energy, need, oven),
    }
  })
}

spec fn is_timed_from(fitted: Fit, need: Requirement, run: Run) -> Bool {
  energy_for(fitted, need.confidence, need.use_temperature, run.oven) == run.energy
    and run.minutes == minutes_needed(run.energy, need, run.oven)
    and run.acceleration == acceleration(run.energy, need.use_temperature, run.oven)
}

// Returns how many field hours one hour in the oven is worth.
pub fn acceleration(energy: Energy, use_temperature: Celsius, oven: Celsius) -> F64 {
  claim result >= 0.0

  growth.exp(energy * (coldness(use_temperature) - coldness(oven)))
}

// Dividing last keeps a tie exact: at a factor of 1, 498 minutes come to the same float as 8.3.
fn equivalent_hours(minutes: Int, factor: F64) -> F64 { F64(minutes) * factor / 60.0 }

spec fn covers(minutes: Int, energy: Energy, need: Requirement, oven: Celsius) -> Bool {
  F64(minutes) * acceleration(energy, need.use_temperature, oven) / 60.0 >= need.field_hours
}

// A product that overflows covers anything, so the largest float has to be enough as well.
claim every need: Requirement { F64.max_value() / 60.0 >= need.field_hours }

// Returns the fewest minutes that cover the requirement, or none if `max_minutes` aren't enough.
pub fn minutes_needed(energy: Energy, need: Requirement, oven: Celsius) -> Int? {
  claim if result is some(minutes) {
    1 <= minutes <= max_minutes
      and covers(minutes, energy, need, oven)
      and every fewer in 0..minutes { not covers(fewer, energy, need, oven) }
  }

  // The limit is written out, so that lowering `max_minutes` can't take this claim with it.
  claim if result is none {
    every minutes in 0..=(1 << 53) { not covers(minutes, energy, need, oven) }
  }

  factor = acceleration(energy, need.use_temperature, oven)
  if equivalent_hours(max_minutes, factor) < need.field_hours { return none }

  // This searches, since rounding up a quotient can be a minute out: 8.3 * 60 is just over 498.
  var too_few = 0, enough = max_minutes
  while enough - too_few > 1 {
    invariant 0 <= too_few < enough <= max_minutes
    invariant covers(enough, energy, need, oven) and not covers(too_few, energy, need, oven)

    middle = (too_few + enough) / 2
    if equivalent_hours(middle, factor) >= need.field_hours {
      enough = middle
    } else {
      too_few = middle
    }
  }

  prove every fewer in 0..enough { not covers(fewer, energy, need, oven) } by {
    longer_still_covers(fewer, too_few, energy, need, oven)
  }

  enough
}
