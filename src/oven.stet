// Converts a required field life to minutes in an oven.
import ./confidence { Confidence, energy_for }
import ./fit { Fit }
import ./growth
import ./units { Celsius, Energy, coldness }

// Much more than this would be too many minutes for a float to hold.
pub type FieldHours = F64 where 0.0 < it <= 1e306, "has to be above zero, and at most 1e306"

pub data Requirement {
  field_hours: FieldHours,
  use_temperature: Celsius,
  confidence: Confidence? = none,
}

// Past this, a float can't tell one minute from the next.
pub const max_minutes = 1 << 53

pub data Run { oven: Celsius, energy: Energy, acceleration: F64, minutes: Int? }

pub data TooUncertain {}

// Returns a run for each different oven, coolest first.
pub fn schedule(fitted: Fit, need: Requirement, ovens: [Celsius]) -> List<Run> {
  // It's refused only if one of these ovens has no energy to be timed from.
  claim fails == any oven in ovens {
    energy_for(fitted, need.confidence, need.use_temperature, oven) is none
  }

  // No oven is left out, made up, repeated or out of order.
  claim if succeeds {
    every oven in ovens {
      any run in result { run.oven == oven }
    }
  }

  claim if succeeds {
    every run in result {
      any oven in ovens { run.oven == oven }
    }
  }

  claim if succeeds {
    every i in 1..result.size { result[i - 1].oven < result[i].oven }
  }

  // Each has its own time, beside the energy and the acceleration that it was worked out from.
  claim if succeeds {
    every run in result { is_timed_from(fitted, need, run) }
  }

  var settings = ovens.sorted_by(oven => oven)
  settings.dedup()
  settings.map(oven => {
    energy = energy_for(fitted, need.confidence, need.use_temperature, oven)
      else fail TooUncertain {}
    Run {
      oven,
      energy,
      acceleration: acceleration(energy, need.use_temperature, oven),
      minutes: minutes_needed(energy, need, oven),
    }
  })
}

spec fn is_timed_from(fitted: Fit, need: Requirement, run: Run) -> Bool {
  energy_for(fitted, need.confidence, need.use_temperature, run.oven) == run.energy
    and run.minutes == minutes_needed(run.energy, need, run.oven)
    and run.acceleration == acceleration(run.energy, need.use_temperature, run.oven)
}

// Returns how many field hours one hour in the oven is worth.
pub fn acceleration(energy: Energy, use_temperature: Celsius, oven: Celsius) -> F64 {
  claim result >= 0.0

  growth.exp(energy * (coldness(use_temperature) - coldness(oven)))
}

// Dividing last keeps a tie exact: at a factor of 1, 498 minutes come to the same float as 8.3.
fn equivalent_hours(minutes: Int, factor: F64) -> F64 { F64(minutes) * factor / 60.0 }

spec fn covers(minutes: Int, energy: Energy, need: Requirement, oven: Celsius) -> Bool {
  F64(minutes) * acceleration(energy, need.use_temperature, oven) / 60.0 >= need.field_hours
}

// A product that overflows covers anything, so the largest float has to be enough as well.
claim every need: Requirement { F64.max_value() / 60.0 >= need.field_hours }

// Returns the fewest minutes that cover the requirement, or none if `max_minutes` aren't enough.
pub fn minutes_needed(energy: Energy, need: Requirement, oven: Celsius) -> Int? {
  claim if result is some(minutes) {
    1 <= minutes <= max_minutes
      and covers(minutes, energy, need, oven)
      and every fewer in 0..minutes { not covers(fewer, energy, need, oven) }
  }

  // The limit is written out, so that lowering `max_minutes` can't take this claim with it.
  claim if result is none {
    every minutes in 0..=(1 << 53) { not covers(minutes, energy, need, oven) }
  }

  factor = acceleration(energy, need.use_temperature, oven)
  if equivalent_hours(max_minutes, factor) < need.field_hours { return none }

  // This searches, since rounding up a quotient can be a minute out: 8.3 * 60 is just over 498.
  var too_few = 0, enough = max_minutes
  while enough - too_few > 1 {
    invariant 0 <= too_few < enough <= max_minutes
    invariant covers(enough, energy, need, oven) and not covers(too_few, energy, need, oven)

    middle = (too_few + enough) / 2
    if equivalent_hours(middle, factor) >= need.field_hours {
      enough = middle
    } else {
      too_few = middle
    }
  }

  prove every fewer in 0..enough { not covers(fewer, energy, need, oven) } by {
    longer_still_covers(fewer, too_few, energy, need, oven)
  }

  enough
}

proof fn longer_still_covers(
  shorter: Int,
  longer: Int,
  energy: Energy,
  need: Requirement,
  oven: Celsius,
) {
  require 0 <= shorter <= longer <= max_minutes

  claim if covers(shorter, energy, need, oven) { covers(longer, energy, need, oven) }

  factor = acceleration(energy, need.use_temperature, oven)
  prove F64(shorter) <= F64(longer)
  prove if F64(shorter) * factor > 0.0 { F64(shorter) * factor <= F64(longer) * factor }
}

pub proof fn hotter_is_never_longer(
  energy: Energy,
  need: Requirement,
  cooler: Celsius,
  hotter: Celsius,
) {
  require cooler <= hotter

  claim if minutes_needed(energy, need, cooler) is some(longer) {
    minutes_needed(energy, need, hotter) is some(shorter) and shorter <= longer
  }

  if minutes_needed(energy, need, cooler) is some(minutes) {
    hotter_still_covers(minutes, energy, need, cooler, hotter)
  }
}

proof fn hotter_still_covers(
  minutes: Int,
  energy: Energy,
  need: Requirement,
  cooler: Celsius,
  hotter: Celsius,
) {
  require 1 <= minutes <= max_minutes, cooler <= hotter, covers(minutes, energy, need, cooler)

  claim covers(minutes, energy, need, hotter)

  hotter_is_never_slower(energy, need.use_temperature, cooler, hotter)
  slower = acceleration(energy, need.use_temperature, cooler)
  faster = acceleration(energy, need.use_temperature, hotter)
  prove F64(minutes) * slower <= F64(minutes) * faster
}

// An oven that's no hotter than the field never gets credit for more hours than it ran.
pub proof fn no_credit_without_heat(energy: Energy, need: Requirement, oven: Celsius) {
  require oven <= need.use_temperature

  claim if minutes_needed(energy, need, oven) is some(minutes) {
    F64(minutes) / 60.0 >= need.field_hours
  }

  hotter_is_never_slower(energy, need.use_temperature, oven, need.use_temperature)
  field_is_not_accelerated(energy, need.use_temperature)
}

// The two ovens may be on opposite sides of the field's temperature, and so have different
// energies.
pub proof fn hotter_run_is_never_longer(fitted: Fit, need: Requirement, cooler: Run, hotter: Run) {
  require is_timed_from(fitted, need, cooler), is_timed_from(fitted, need, hotter)
  require cooler.oven <= hotter.oven

  claim takes_no_longer(hotter, cooler)

  field = need.use_temperature
  if cooler.oven < field <= hotter.oven {
    hotter_is_never_slower(cooler.energy, field, cooler.oven, field)
    hotter_is_never_slower(hotter.energy, field, field, hotter.oven)
    field_is_not_accelerated(cooler.energy, field)
    field_is_not_accelerated(hotter.energy, field)
  } else {
    prove cooler.energy == hotter.energy
    hotter_is_never_slower(hotter.energy, field, cooler.oven, hotter.oven)
  }

  faster_is_never_longer(need, cooler, hotter)
}

// `fit.fit` claims that its error isn't negative.
pub proof fn more_confidence_is_never_shorter(
  fitted: Fit,
  need: Requirement,
  higher: Confidence?,
  run: Run,
  safer: Run,
) {
  require not (fitted.energy_error < 0.0), confidence.is_no_higher(need.confidence, higher)
  require is_timed_from(fitted, need, run), safer.oven == run.oven
  require is_timed_from(fitted, Requirement { ..need, confidence: higher }, safer)

  claim takes_no_longer(run, safer)

  field = need.use_temperature
  confidence.margin_never_shrinks(fitted, need.confidence, higher, field, run.oven)
  margin_is_never_faster(run.energy, safer.energy, field, run.oven)
  faster_is_never_longer(need, safer, run)
}

// A run with too many minutes to count is longer than any other.
spec fn takes_no_longer(run: Run, other: Run) -> Bool {
  if other.minutes is some(longer) {
    run.minutes is some(shorter) and shorter <= longer
  } else {
    true
  }
}

proof fn faster_is_never_longer(need: Requirement, slow: Run, fast: Run) {
  require slow.minutes == minutes_needed(slow.energy, need, slow.oven)
  require fast.minutes == minutes_needed(fast.energy, need, fast.oven)
  require acceleration(slow.energy, need.use_temperature, slow.oven)
    <= acceleration(fast.energy, need.use_temperature, fast.oven)

  claim takes_no_longer(fast, slow)

  if slow.minutes is some(minutes) {
    slower = acceleration(slow.energy, need.use_temperature, slow.oven)
    faster = acceleration(fast.energy, need.use_temperature, fast.oven)
    prove F64(minutes) * slower <= F64(minutes) * faster
    prove covers(minutes, fast.energy, need, fast.oven)
  }
}

proof fn hotter_is_never_slower(energy: Energy, field: Celsius, cooler: Celsius, hotter: Celsius) {
  require cooler <= hotter

  claim acceleration(energy, field, cooler) <= acceleration(energy, field, hotter)

  units.hotter_is_never_colder(cooler, hotter)
  prove coldness(field) - coldness(cooler) <= coldness(field) - coldness(hotter)
  growth.exp_never_falls(
    energy * (coldness(field) - coldness(cooler)),
    energy * (coldness(field) - coldness(hotter)),
  )
}

proof fn field_is_not_accelerated(energy: Energy, field: Celsius) {
  claim acceleration(energy, field, field) == 1.0

  growth.exp_of_zero(energy * (coldness(field) - coldness(field)))
}

proof fn margin_is_never_faster(energy: Energy, safer: Energy, field: Celsius, oven: Celsius) {
  require if oven < field { energy <= safer } else { safer <= energy }

  claim acceleration(safer, field, oven) <= acceleration(energy, field, oven)

  if oven < field {
    units.hotter_is_never_colder(oven, field)
  } else {
    units.hotter_is_never_colder(field, oven)
  }

  gap = coldness(field) - coldness(oven)
  product_never_rises(energy, safer, gap)
  growth.exp_never_falls(safer * gap, energy * gap)
}

proof fn product_never_rises(from: Energy, to: Energy, gap: F64) {
  require (from <= to and gap <= 0.0) or (to <= from and gap >= 0.0)

  claim to * gap <= from * gap

  if gap < 0.0 { prove to * gap <= from * gap } else if gap > 0.0 { prove to * gap <= from * gap }
}
