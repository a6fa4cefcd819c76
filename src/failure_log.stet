// Reads a burn-in log, in which each line is one of these:
//
//     125, 37.5, 4                    a unit failed, and 4 others were taken out then, still running
//     125, 168, 45, no failure        45 units were taken out, still running
//     150, 48, 50, 6 failed since 24  6 units failed between 24 and 48 hours, and 50 were taken out
import ./units { Celsius, Hours }

pub type Count = Int where it >= 0

// Units that worked at the hour `since`, and were found failed at their line's hour.
pub data Reading { failed: Count, since: F64 } where since >= 0.0

// What a line says had failed at its hour.
pub type Finding = failure | no_failure | reading(Reading)

// The units that left one oven after the same number of hours.
pub data Observation { oven: Celsius, hours: Hours, still_running: Count, finding: Finding }
  where match finding {
    :failure => true
    :no_failure => still_running > 0
    :reading(reading) => reading.since < hours
  }

pub fn Observation.failed(self) -> Count {
  match @finding {
    :failure => 1
    :no_failure => 0
    :reading(reading) => reading.failed
  }
}

pub fn Observation.has_units(self) -> Bool { @failed() > 0 or @still_running > 0 }

// Returns the last hour at which a line's failures are known to have worked, unless that's 0.
pub fn Observation.last_worked(self) -> F64? {
  match @finding {
    :failure => @hours
    :reading(reading) if reading.failed > 0 and reading.since > 0.0 => reading.since
    :reading(_) | :no_failure => none
  }
}

pub table Problem   | message: Str {
  not_utf8          | "the line isn't UTF-8 text"
  blank             | "the line is blank"
  wrong_field_count | "expected temperature, hours and units still running, separated by commas"
  bad_temperature   | "the temperature isn't a number of degrees Celsius above absolute zero"
  bad_hours         | "the hours on test aren't a number above zero"
  bad_count         | "the units still running aren't a whole number, zero or more"
  bad_marker        | "only \"no failure\" or \"N failed since HOURS\" may follow the units still running"
  bad_failed_count  | "the units that failed aren't a whole number, zero or more"
  bad_since         | "the earlier hour isn't a number, zero or more, that's below the hours on test"
  no_units          | "the line has no failure and no units still running"
}

pub type Verdict = used(Observation) | rejected(Problem)

pub fn read_line(line: [u8]) -> Verdict {
  text = line.utf8() else return :rejected(:not_utf8)
  if text.is_blank() { return :rejected(:blank) }
  fields = text.split(',').map(field => field.trim())
  if not (3 <= fields.size <= 4) { return :rejected(:wrong_field_count) }

  oven = parse_celsius(fields[0]) else return :rejected(:bad_temperature)
  hours = parse_hours(fields[1]) else return :rejected(:bad_hours)
  still_running = parse_count(fields[2]) else return :rejected(:bad_count)

  finding: Finding = if fields.size == 3 or fields[3].is_empty() {
    :failure
  } else {
    parse_marker(fields[3], hours) catch problem { return :rejected(problem) }
  }

  if finding is :no_failure and still_running == 0 { return :rejected(:no_units) }
  :used(Observation { oven, hours, still_running, finding })
}

// The marker has words and not just a count, so that hours written as 1,000 can't pass for two
// fields.
fn parse_marker(marker: Str, hours: Hours) -> Finding {
  if marker == "no failure" { return :no_failure }
  parts = marker.split(' ').filter(part => not part.is_empty())
  [count, "failed", "since", earlier] = parts else fail Problem.bad_marker
  failed = parse_count(count) else fail Problem.bad_failed_count
  since = earlier.to_float() else fail Problem.bad_since
  if not (0.0 <= since < hours) { fail Problem.bad_since }
  :reading(Reading { failed, since })
}

fn parse_celsius(text: Str) -> Celsius? { Celsius.of(try text.to_float()) }
fn parse_hours(text: Str) -> Hours? { Hours.of(try text.to_float()) }
fn parse_count(text: Str) -> Count? { Count.of(try text.to_int()) }

pub data Entry { line_number: Int, observation: Observation }
pub data Rejection { line_number: Int, problem: Problem }

pub type FailureLog {
  pub readonly line_count: Size = 0,
  pub readonly entries: List<Entry> = [],
  pub readonly rejections: List<Rejection> = [],
  pub readonly may_be_cut_short: Bool = false,
}
  // Every line is either used or rejected, and never both, and no line is made up.
  claim every number: Int {
    @entries.count(entry => entry.line_number == number)
        + @rejections.count(rejection => rejection.line_number == number)
      == if 1 <= number <= @line_count { 1 } else { 0 }
  }

pub fn FailureLog.of(contents: [u8]) -> FailureLog {
  claim result.may_be_cut_short == (contents.size > 0 and contents[contents.size - 1] != '\n')

  // Each line is recorded as it reads, under its own number, and none is made up.
  claim result.line_count == contents.lines().size
  claim every index, line in contents.lines() {
    match read_line(without_byte_order_mark(index, line)) {
      :used(observation) => any entry in result.entries {
        identical(entry, Entry { line_number: index + 1, observation })
      }
      :rejected(problem) => result.rejections.has(Rejection { line_number: index + 1, problem })
    }
  }

  var log = FailureLog { may_be_cut_short: contents.last() is some(byte) and byte != '\n' }
  for index, line in contents.lines() { log.add_line(without_byte_order_mark(index, line)) }
  log
}

// Only the first line can have one.
fn without_byte_order_mark(index: Int, line: [u8]) -> [u8] {
  if index == 0 { line.strip_prefix("\u{feff}") else line } else { line }
}

fn FailureLog.add_line(edit self, line: [u8]) {
  claim @line_count == old @line_count + 1 and @may_be_cut_short == old @may_be_cut_short

  // The line is recorded as it was read, under its own number, and earlier lines are left alone.
  claim match read_line(line) {
    :used(observation) => identical(
      @entries,
      old @entries + [Entry { line_number: @line_count, observation }],
    ) and @rejections == old @rejections
    :rejected(problem) => @rejections
        == old @rejections + [Rejection { line_number: @line_count, problem }]
      and identical(@entries, old @entries)
  }

  @line_count += 1
  match read_line(line) {
    :used(observation) => @entries.push(Entry { line_number: @line_count, observation })
    :rejected(problem) => @rejections.push(Rejection { line_number: @line_count, problem })
  }
}

pub fn FailureLog.observations(self) -> List<Observation> {
  // Every used line is there, even one that repeats another.
  claim result.size == @entries.size
  claim every i, entry in @entries { identical(result[i], entry.observation) }

  @entries.map(entry => entry.observation)
}
