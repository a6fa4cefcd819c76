// Steps in the proofs of oven.stet and oven_rules.stet. None of them is a rule of its own.
part of oven

proof fn longer_still_covers(
  shorter: Int,
  longer: Int,
  energy: Energy,
  need: Requirement,
  oven: Celsius,
) {
  require 0 <= shorter <= longer <= max_minutes

  claim if covers(shorter, energy, need, oven) { covers(longer, energy, need, oven) }

  factor = acceleration(energy, need.use_temperature, oven)
  prove F64(shorter) <= F64(longer)
  prove if F64(shorter) * factor > 0.0 { F64(shorter) * factor <= F64(longer) * factor }
}

proof fn faster_is_never_longer(need: Requirement, slow: Run, fast: Run) {
  require slow.minutes == minutes_needed(slow.energy, need, slow.oven)
  require fast.minutes == minutes_needed(fast.energy, need, fast.oven)
  require acceleration(slow.energy, need.use_temperature, slow.oven)
    <= acceleration(fast.energy, need.use_temperature, fast.oven)

  claim takes_no_longer(fast, slow)

  if slow.minutes is some(minutes) {
    slower = acceleration(slow.energy, need.use_temperature, slow.oven)
    faster = acceleration(fast.energy, need.use_temperature, fast.oven)
    prove F64(minutes) * slower <= F64(minutes) * faster
    prove covers(minutes, fast.energy, need, fast.oven)
  }
}

proof fn hotter_is_never_slower(energy: Energy, field: Celsius, cooler: Celsius, hotter: Celsius) {
  require cooler <= hotter

  claim acceleration(energy, field, cooler) <= acceleration(energy, field, hotter)

  units.hotter_is_never_colder(cooler, hotter)
  prove coldness(field) - coldness(cooler) <= coldness(field) - coldness(hotter)
  growth.exp_never_falls(
    energy * (coldness(field) - coldness(cooler)),
    energy * (coldness(field) - coldness(hotter)),
  )
}

proof fn field_is_not_accelerated(energy: Energy, field: Celsius) {
  claim acceleration(energy, field, field) == 1.0

  growth.exp_of_zero(energy * (coldness(field) - coldness(field)))
}

proof fn margin_is_never_faster(energy: Energy, safer: Energy, field: Celsius, oven: Celsius) {
  require if oven < field { energy <= safer } else { safer <= energy }

  claim acceleration(safer, field, oven) <= acceleration(energy, field, oven)

  if oven < field {
    units.hotter_is_never_colder(oven, field)
  } else {
    units.hotter_is_never_colder(field, oven)
  }

  gap = coldness(field) - coldness(oven)
  product_never_rises(energy, safer, gap)
  growth.exp_never_falls(safer * gap, energy * gap)
}

proof fn product_never_rises(from: Energy, to: Energy, gap: F64) {
  require (from <= to and gap <= 0.0) or (to <= from and gap >= 0.0)

  claim to * gap <= from * gap
}
