// Puts a log of readings in one standard form, however its lines were split or ordered. The fit is
// then the same to the last bit, so rounding can't settle one form of a log and not another.
import ./failure_log { Observation, Reading }

// All that a log can say of a unit.
data Fate { oven: F64, hours: F64, ending: Ending }
type Ending = taken_out | failed_then | failed_since(F64)

spec fn units_with(fate: Fate, line: Observation) -> Int {
  if line.oven != fate.oven or line.hours != fate.hours { return 0 }
  match fate.ending {
    :taken_out => line.still_running
    :failed_then => if line.finding is :failure { 1 } else { 0 }
    :failed_since(since) => if line.finding is :reading(reading) and reading.since == since {
      reading.failed
    } else {
      0
    }
  }
}

spec fn total(fate: Fate, lines: [Observation]) -> Int { lines.sum(line => units_with(fate, line)) }

pub fn pool(observations: [Observation]) -> List<Observation> {
  // No unit is lost, made up, or moved to another oven, hour or gap.
  claim every fate: Fate { total(fate, result) == total(fate, observations) }

  // A reading with no units mustn't affect the fit, and other logs are fitted as they're written.
  lines = observations.filter(each => each.has_units())
  if not lines.any(each => each.finding is :reading(_)) { return lines }

  var parts = List<Observation>()
  for done, line in lines {
    invariant every fate: Fate { total(fate, parts) == total(fate, lines[..done]) }

    if line.still_running > 0 { parts.push(Observation { ..line, finding: :no_failure }) }
    if line.failed() > 0 { parts.push(Observation { ..line, still_running: 0 }) }
  }

  parts.sort_by(part => (part.oven, part.hours, rank(part)))
  var pooled = List<Observation>()
  for done, part in parts {
    invariant every fate: Fate { total(fate, pooled) == total(fate, parts[..done]) }

    if pooled.last() is some(last) and join(last, part) is some(joined) {
      pooled[pooled.size - 1] = joined
    } else {
      pooled.push(part)
    }
  }

  pooled
}

// Orders the lines of one oven and hour. No reading is since a negative hour.
fn rank(line: Observation) -> F64 {
  match line.finding {
    :failure => -2.0
    :no_failure => -1.0
    :reading(reading) => reading.since
  }
}

// Returns one line that says what both do, if there is one.
fn join(a: Observation, b: Observation) -> Observation? {
  claim if result is some(joined) {
    every fate: Fate {
      units_with(fate, joined) == units_with(fate, a) + units_with(fate, b)
    }
  }

  if a.oven != b.oven or a.hours != b.hours { return none }
  still_running = try a.still_running.checked_add(b.still_running)
  match (a.finding, b.finding) {
    (:no_failure, :no_failure) => Observation { ..a, still_running }
    (:reading(first), :reading(second)) if first.since == second.since => {
      failed = try first.failed.checked_add(second.failed)
      Observation { ..a, still_running, finding: :reading(Reading { ..first, failed }) }
    }
    else => none
  }
}
