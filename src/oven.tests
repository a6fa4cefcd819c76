import ./fit { fit_of }

fn at_55(field_hours: FieldHours) -> Requirement {
  Requirement { field_hours, use_temperature: 55.0 }
}

// The handbook example: at 0.7 eV, an hour at 125 °C is worth about 78 at 55 °C.
expect (acceleration(0.7, 55.0, 125.0) - 77.65).abs() < 0.01
expect minutes_needed(0.7, at_55(8760.0), 125.0) == 6770

expect minutes_needed(0.7, at_55(1e-300), 125.0) == 1
expect minutes_needed(1e300, at_55(8760.0), 125.0) == 1
expect minutes_needed(0.7, at_55(1e300), 125.0) is none
expect minutes_needed(0.7, at_55(1.0), -273.0) is none

// An acceleration of e^705.35, which is 2.14e306, covers the longest field life in 28.09 minutes.
expect minutes_needed(705.35 / (coldness(55.0) - coldness(125.0)), at_55(1e306), 125.0) == 29

test "at the use temperature, a whole number of minutes isn't rounded up any further" {
  for tenths in 1..=10_000 {
    hours = F64(tenths) / 10.0
    expect minutes_needed(0.7, at_55(hours), 55.0) == tenths * 6
    expect minutes_needed(0.7, at_55(hours + 1e-9), 55.0) == tenths * 6 + 1
  }
}

test "the time is the textbook formula's, rounded up" (energy_step: u8, hours: u16, degrees: u8) {
  energy = 0.005 * (F64(energy_step) + 1.0)
  field_hours = F64(hours) + 0.5
  oven = 20.0 + F64(degrees)
  slowdown = (energy / 8.617333262e-5 * (1.0 / (oven + 273.15) - 1.0 / 328.15)).exp()
  exact = field_hours * 60.0 * slowdown
  minutes = minutes_needed(energy, at_55(field_hours), oven) else panic("that's under the limit")
  expect F64(minutes - 1) < exact * (1.0 + 1e-12)
  expect F64(minutes) >= exact * (1.0 - 1e-12)
}

// The claims take the acceleration as given, so this is what ties it to the Arrhenius law.
test "the acceleration is the textbook formula's, for any usual field and oven" {
  for energy in [0.00005, 0.3, 0.7, 2.5] {
    for field in -55..=125 by 9 {
      for oven in -55..=300 by 5 {
        kelvins = (F64(field) + 273.15, F64(oven) + 273.15)
        expected = (energy * 11_604.518121746 * (1.0 / kelvins.0 - 1.0 / kelvins.1)).exp()
        expect (acceleration(energy, F64(field), F64(oven)) / expected - 1.0).abs() < 1e-10
      }
    }
  }
}

test "a schedule has each oven once, coolest first" {
  runs = schedule(fit_of(0.7), at_55(8760.0), [125.0, 55.0, 125.0, -273.0])
  expect runs.map(run => (run.oven, run.minutes))
    == [(-273.0, none), (55.0, 525_600), (125.0, 6770)]
}

test "a schedule of many ovens leaves none out, and never gives a hotter one longer" (
  half_degrees: List<i8>,
) {
  ovens: List<Celsius> = half_degrees.map(n => F64(n) / 2.0)
  expected = List.filled_by(256, n => F64(n - 128) / 2.0).filter(oven => ovens.has(oven))
  runs = schedule(fit_of(0.7), at_55(8760.0), ovens)
  expect runs.map(run => F64(run.oven)) == expected
  expect runs.map(run => run.minutes else panic("that's under the limit")).reversed().is_sorted()
}

test "times are given all the way up to 2^53 minutes" {
  longest = 9_007_199_254_740_992.0 / 60.0
  expect minutes_needed(0.7, at_55(longest), 55.0) is some(minutes) and minutes > (1 << 53) - 3
  expect minutes_needed(0.7, at_55(longest + 1.0), 55.0) is none
}

fn year_at(level: Confidence?) -> Requirement { Requirement { ..at_55(8760.0), confidence: level } }

test "a schedule is refused only if one of its ovens needs a bound that isn't positive" {
  fitted = fit_of(0.7, 0.5)
  expect schedule(fitted, year_at(:ninety), [20.0, 125.0]).size == 2
  expect schedule(fitted, year_at(:ninety_five), [20.0, 54.9]).size == 2
  expect schedule(fitted, year_at(:ninety_five), [20.0, each(55.0, 125.0)]) fails TooUncertain {}
}

// An oven with too many minutes to count is given the largest Int, so that it can be compared.
fn times(fitted: Fit, level: Confidence?, ovens: [Celsius]) -> List<Int> {
  schedule(fitted, year_at(level), ovens).map(run => run.minutes else Int.max_value())
}

test "more confidence never shortens a time, nor gives a hotter oven longer" (
  energy_step: u8,
  error_step: u8,
  degrees: List<i8>,
) {
  fitted = fit_of(0.01 * (F64(energy_step) + 1.0), 0.004 * F64(error_step))
  ovens: List<Celsius> = degrees.map(n => 55.0 + F64(n))
  var before = times(fitted, none, ovens)
  for level in Confidence.all {
    if fitted.energy - level.errors * fitted.energy_error < 0.00005 and degrees.any(n => n >= 0) {
      expect times(fitted, level, ovens) fails TooUncertain {}
      continue
    }

    after = times(fitted, level, ovens)
    expect after.reversed().is_sorted()
    expect every i, minutes in before { after[i] >= minutes }
    before = after
  }
}
