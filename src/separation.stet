// Tells from a log's layout that its likelihood has no single peak. A search can't be trusted to,
// since a reading's chance soon comes so close to 1 that rounding hides the rest of the rise.
//
// Plot each hour at which a unit is known to have worked, and each by which one had failed, against
// its oven. The model's lines of equal hazard are straight on that plot. If some straight line has
// the working marks on one side and the failed ones on the other, with any on the line itself, then
// the hazard can be steepened about it without end, and no unit's chance falls.
import ./failure_log { Observation }
import ./units

type Mark { coldness: F64, log_hours: F64 }

// A mark that's this close to a line is on it, so that rounding can't decide the side.
const log_hours_tolerance = 1e-9

pub fn has_no_peak(observations: [Observation], is_shape_given: Bool) -> Bool {
  // Failures at known hours don't level off like that, so the search can judge them alone.
  if not observations.any(each => each.finding is :reading(_) and each.failed() > 0) {
    return false
  }

  var working = List<Mark>(), failed = List<Mark>()
  for seen in observations {
    if seen.failed() > 0 { failed.push(mark(seen, seen.hours)) }
    if seen.still_running > 0 { working.push(mark(seen, seen.hours)) }
    if seen.last_worked() is some(hours) { working.push(mark(seen, hours)) }
  }

  // The energy could rise or fall without end.
  if is_no_colder(failed, working) or is_no_colder(working, failed) { return true }
  if is_shape_given { return false }

  // The shape could rise without end.
  if fits_line_between(working, failed) { return true }

  // The shape could fall to zero, which would leave no chance for any failure but one since 0.
  observations.all(each => each.last_worked() is none) and fits_line_between(failed, working)
}

fn mark(seen: Observation, hours: F64) -> Mark {
  Mark { coldness: units.coldness(seen.oven), log_hours: hours.ln() }
}

fn is_no_colder(marks: [Mark], others: [Mark]) -> Bool {
  coldest = marks.map(each => each.coldness).max() else return true
  others.all(other => coldest <= other.coldness)
}

// Such a line exists just when neither set of marks reaches into the other's convex hull.
fn fits_line_between(early: [Mark], late: [Mark]) -> Bool {
  clears_roof(late, early) and clears_roof(upside_down(early), upside_down(late))
}

fn upside_down(marks: [Mark]) -> List<Mark> {
  marks.map(each => Mark { ..each, log_hours: -each.log_hours })
}

fn clears_roof(marks: [Mark], covered: [Mark]) -> Bool {
  corners = roof(covered)
  marks.all(each => {
    height = roof_height(corners, each.coldness) else return true
    each.log_hours >= height - log_hours_tolerance
  })
}

// Returns the corners of the upper side of the marks' convex hull, hottest first.
fn roof(marks: [Mark]) -> List<Mark> {
  var latest = marks.sorted_by(each => (each.coldness, -each.log_hours))
  latest.dedup_by(each => each.coldness)
  var corners = List<Mark>()
  for next in latest {
    while corners is [.., before, last] and last.log_hours <= between(before, next, last.coldness) {
      _ = corners.pop()
    }

    corners.push(next)
  }

  corners
}

// Returns none beyond the roof's ends.
fn roof_height(corners: [Mark], coldness: F64) -> F64? {
  at = corners.partition_point(corner => corner.coldness < coldness)
  colder = try corners.get(at)
  if colder.coldness == coldness { return colder.log_hours }
  between(try corners.get(at - 1), colder, coldness)
}

// Returns the height of the line through two marks.
fn between(hotter: Mark, colder: Mark, coldness: F64) -> F64 {
  share = (coldness - hotter.coldness) / (colder.coldness - hotter.coldness)
  hotter.log_hours + share * (colder.log_hours - hotter.log_hours)
}
