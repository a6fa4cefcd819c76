// A log settles if its likelihood has a clear peak, and is otherwise refused as not settling.
import random
import server/scenarios
import ./failure_log { Observation }
import ./fit { expect_settles, fit }
import ./log_helpers { any_count, any_hours, any_ovens, failures, found, survivors }
import ./main {
  cut_short_warning, expect_refusal, one_year, read_once, too_close, unsettled, unsettled_at_shape,
  with_tool,
}
import ./plain_model { energy_between, oven_with_one_gap }
import ./units { Hours }

// ---- Lives with no scatter ----

test "lives with no scatter don't settle, since the shape grows without end" {
  expect fit(failures(100.0, [50.0]) + failures(150.0, [5.0])) fails :unsettled
  expect fit(failures(100.0, [50.0, 50.0]) + failures(150.0, [5.0, 5.0])) fails :unsettled
  expect fit(
    failures(100.0, [168.0]) + failures(150.0, [168.0, 168.0]) + survivors(100.0, 168.0, 9)
  ) fails :unsettled
}

test "one life in each of two ovens never passes for a peak, whatever the rounding" (seed: u32) {
  var rng = random.new(seed), log = List<Observation>()
  for oven in [85.0 + rng.float() * 35.0, 125.0 + rng.float() * 100.0] {
    life = 10.0.pow(rng.float() * 8.0 - 3.0)
    for _ in 0..=rng.below(3) { log += failures(oven, [life]) }
    if rng.below(2) == 0 { log += survivors(oven, life, 10.pow(rng.below(5))) }
  }

  expect fit(log) fails :unsettled
}

// ---- Readings that can't tell the shape ----

test "one reading since 0, at the same hour in every oven, doesn't settle" (seed: u32) {
  var rng = random.new(seed), log = List<Observation>()
  hours = any_hours(edit rng)
  for oven in any_ovens(edit rng, each(2, 3, 5)) {
    log += found(oven, 0.0, hours, any_count(edit rng), any_count(edit rng))
  }

  expect fit(log) fails :unsettled
}

test "two ovens with one reading each don't settle, at any hours" (seed: u32) {
  var rng = random.new(seed), log = List<Observation>()
  for oven in any_ovens(edit rng, 2) {
    log += found(oven, 0.0, any_hours(edit rng), any_count(edit rng), any_count(edit rng))
  }

  expect fit(log) fails :unsettled
}

test "failures that are all at the first reading, or all at the last, don't settle" (seed: u32) {
  var rng = random.new(seed), log = List<Observation>()
  hours = [0.0, 24.0, 48.0, 168.0]
  failing = each(1, 3)
  for oven in any_ovens(edit rng, each(2, 3)) {
    for i in 1..=3 {
      failed = if i == failing { any_count(edit rng) } else { 0 }
      running = if i == 3 or rng.below(2) == 0 { any_count(edit rng) } else { 0 }
      log += found(oven, hours[i - 1], hours[i], failed, running)
    }
  }

  expect fit(log) fails :unsettled
}

// In each oven, one group is read once at 24 hours, and another once at a later hour. The same
// share of both has failed, but for `extra` more failures per thousand units at the later hour.
fn two_groups(edit rng: random.Rng, later: Hours, extra: Int) -> List<Observation> {
  var log = List<Observation>(), failed = 10
  size = 10.pow(rng.below(7))

  // If this ratio varied, an oven that's off the Arrhenius line would pass for an effect of time.
  later_size = size * (1 + rng.below(5))
  for oven in any_ovens(edit rng, 2 + rng.below(2)) {
    failed += 10 + rng.below(300)
    log += found(oven, 0.0, 24.0, failed * size, (1000 - failed) * size)
    log += found(
      oven,
      0.0,
      later,
      (failed + extra) * later_size,
      (1000 - failed - extra) * later_size,
    )
  }

  log
}

test "a peak at a shape of zero or less doesn't settle, whatever the rounding" (seed: u32) {
  var rng = random.new(seed)
  extra = each(0, -5)
  for digits in -3..=14 {
    expect fit(two_groups(edit rng, 24.0 + 10.0.powi(-digits), extra)) fails :unsettled
  }
}

test "readings since 0 are fitted if more had failed at the later hour" (seed: u32) {
  var rng = random.new(seed)
  expect fit(two_groups(edit rng, 168.0, each(1, 50))).shape > 0.0005
}

test "readings that can't be fitted are refused, with a hint if no shape was given" with scenarios {
  all_at_first = """
    105, 24, 0, 2 failed since 0
    105, 168, 198, 0 failed since 24
    150, 24, 0, 11 failed since 0
    150, 168, 189, 0 failed since 24
    """

  one_oven = """
    105, 168, 200, 0 failed since 0
    150, 24, 0, 6 failed since 0
    150, 168, 189, 5 failed since 24
    """

  all_lost = "105, 168, 200, 4 failed since 0\n150, 24, 0, 6 failed since 0\n"
  with_tool(() => {
    expect_refusal(one_year, read_once, 93, 2907, unsettled)
    expect_refusal("{one_year} --shape 0.5", all_lost, 10, 200, unsettled_at_shape)

    // These two have no last line feed, so the refusal follows that warning.
    expect_refusal(one_year, all_at_first, 13, 387, cut_short_warning(4) + unsettled)
    expect_refusal("--shape 0.5", one_oven, 11, 389, cut_short_warning(3) + too_close)
  })
}

// ---- Peaks that are too flat to find ----

// This log's peak is at 1.1241 eV, but it's so flat that the slopes also round to zero at 1.1272.
test "a level stretch of the likelihood isn't taken for its peak" {
  log = found(105.0, 24.0, 1000.0, 5, 0) + found(150.0, 8.0, 24.0, 100_000, 0)
  expect fit(log, 20.0) fails :unsettled_at_shape
}

// The steeper the shape, the flatter the peak between a reading's two hours.
test "however flat a peak is, any energy that's given is the peak's own" (seed: u32) {
  var rng = random.new(seed)
  shape = each(1.0, 10.0, 30.0, 100.0)
  for _ in 0..20 {
    ovens = any_ovens(edit rng, 2).map(oven => oven_with_one_gap(edit rng, oven, shape))
    fitted = fit(ovens[0].lines + ovens[1].lines, shape) catch refusal {
      expect refusal is :not_positive or shape > 1.0
      continue
    }

    expect (fitted.energy - energy_between(ovens[0], ovens[1], shape)).abs() < 0.00005
  }
}

// ---- Peaks that are clear, but hard to reach ----

// Two different lives in one oven and a failure in another are enough for a peak to exist.
test "a log that has a peak settles, however lopsided it is" (seed: u32) {
  var rng = random.new(seed)
  shortest = 10.0.pow(rng.float() * 6.0 - 3.0)
  var log = failures(125.0, [shortest, shortest * (1.01 + rng.float() * 100.0)])
  for oven in [85.0 + rng.float() * 39.0, 130.0 + rng.float() * 100.0] {
    log += failures(oven, [10.0.pow(rng.float() * 8.0 - 3.0)])
    log += survivors(oven, 10.0.pow(rng.float() * 8.0 - 3.0), 10.pow(rng.below(10)))
  }

  expect_settles(log, none)
}

// Newton's full step overshoots badly on these, so they settle in time only if each step's length
// is chosen well. The energies are from a slower search, which took over 350 steps.
test "a log whose lives are almost all the same still settles" {
  first = fit(
    failures(106.0, [1085.8, 1086.8858])
      + survivors(106.0, 1086.8858, 1_000_000)
      + failures(111.0, [1085.8])
      + survivors(-6.0, 3.79897, 1)
      + survivors(29.0, 1334.9764, 1000)
  )
  expect (first.energy - 0.0263).abs() < 0.00005

  second = fit(
    failures(116.0, [5608.5, 5614.1085])
      + survivors(116.0, 5614.1085, 1_000_000)
      + failures(121.0, [5608.5])
      + survivors(-7.0, 8755.325, 100)
      + survivors(31.0, 2.78, 10)
      + survivors(103.0, 9.36, 1000)
  )
  expect (second.energy - 0.0321).abs() < 0.00005
}
