import random
import ./failure_log { Finding, Reading }

// A line of a log on a small grid, where 1/kT is in proportion to `cold`, and an hour is 2^time.
data GridLine { cold: Int, time: Int, running: Int, failed: Int, since: Int? }

fn GridLine.observation(self) -> Observation {
  since = @since.map(time => 2.0.powi(time)) else 0.0
  finding: Finding = if @since == @time {
    :failure
  } else {
    :reading(Reading { failed: @failed, since })
  }

  oven = 4000.0 / F64(8 + @cold) - 273.15
  Observation { oven, hours: 2.0.powi(@time), still_running: @running, finding }
}

// Whether moving the log hazard by `slope * time + tilt * cold + shift` costs this line nothing.
fn GridLine.allows(self, slope: Int, tilt: Int, shift: Int) -> Bool {
  base = tilt * @cold + shift
  if @running > 0 and slope * @time + base > 0 { return false }
  if @failed == 0 { return true }
  slope * @time + base >= 0
    and (@since is not some(since) or slope >= 0 and slope * since + base <= 0)
}

// Tries every line through two points of the grid, in whole numbers.
fn has_free_direction(lines: [GridLine], is_shape_given: Bool) -> Bool {
  any slope in -3..=3 {
    any tilt in -3..=3 {
      any shift in -18..=18 {
        (slope, tilt, shift) != (0, 0, 0)
          and (slope == 0 or not is_shape_given)
          and lines.all(line => line.allows(slope, tilt, shift))
      }
    }
  }
}

test "a log has no peak just when some direction lowers no unit's chance" (seed: u32) {
  var rng = random.new(seed)
  for _ in 0..30 {
    is_all_since_0 = rng.below(2) == 0
    lines = List.filled_by(1 + rng.below(7), i => {
      time = rng.below(4)
      since: Int? = if i == 0 or is_all_since_0 or rng.below(2) == 0 {
        none
      } else {
        rng.below(time + 1)
      }

      failed = if i == 0 or since == time { 1 } else { rng.below(2) }
      GridLine { cold: rng.below(4), time, running: rng.below(2), failed, since }
    })

    for is_shape_given in [false, true] {
      expect has_no_peak(lines.map(line => line.observation()), is_shape_given)
        == has_free_direction(lines, is_shape_given)
    }
  }
}
