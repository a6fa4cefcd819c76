// Reads a burn-in log, in which each line is one of these:
//
//     125, 37.5, 4              a unit failed, and 4 others were taken out then, still running
//     125, 168, 45, no failure  45 units were taken out, still running
import ./units { Celsius, Hours }

pub type Count = Int where it >= 0

// What a line says had failed at its hour.
pub type Finding = failure | no_failure

// The units that left one oven after the same number of hours.
pub data Observation { oven: Celsius, hours: Hours, still_running: Count, finding: Finding }
  where finding is :failure or still_running > 0

pub fn Observation.failed(self) -> Count {
  match @finding {
    :failure => 1
    :no_failure => 0
  }
}

pub table Problem   | message: Str {
  not_utf8          | "the line isn't UTF-8 text"
  blank             | "the line is blank"
  wrong_field_count | "expected temperature, hours and units still running, separated by commas"
  bad_temperature   | "the temperature isn't a number of degrees Celsius above absolute zero"
  bad_hours         | "the hours on test aren't a number above zero"
  bad_count         | "the units still running aren't a whole number, zero or more"
  bad_marker        | "only \"no failure\" may follow the units still running"
  no_units          | "the line has no failure and no units still running"
}

pub type Verdict = used(Observation) | rejected(Problem)

pub fn read_line(line: [u8]) -> Verdict {
  text = line.utf8() else return :rejected(:not_utf8)
  if text.is_blank() { return :rejected(:blank) }
  fields = text.split(',').map(field => field.trim())
  if not (3 <= fields.size <= 4) { return :rejected(:wrong_field_count) }

  oven = parse_celsius(fields[0]) else return :rejected(:bad_temperature)
  hours = parse_hours(fields[1]) else return :rejected(:bad_hours)
  still_running = parse_count(fields[2]) else return :rejected(:bad_count)

  // The marker is words and not a count, so that hours written as 1,000 can't pass for two fields.
  finding: Finding = if fields.size == 3 { :failure } else { :no_failure }
  if finding is :no_failure and fields[3] != "no failure" { return :rejected(:bad_marker) }
  if finding is :no_failure and still_running == 0 { return :rejected(:no_units) }
  :used(Observation { oven, hours, still_running, finding })
}

fn parse_celsius(text: Str) -> Celsius? { Celsius.of(try text.to_float()) }
fn parse_hours(text: Str) -> Hours? { Hours.of(try text.to_float()) }
fn parse_count(text: Str) -> Count? { Count.of(try text.to_int()) }

pub data Entry { line_number: Int, observation: Observation }
pub data Rejection { line_number: Int, problem: Problem }

pub type FailureLog {
  pub readonly line_count: Size = 0,
  pub readonly entries: List<Entry> = [],
  pub readonly rejections: List<Rejection> = [],
}
  // Every line is either used or rejected, and never both, and no line is made up.
  claim every number: Int {
    @entries.count(entry => entry.line_number == number)
        + @rejections.count(rejection => rejection.line_number == number)
      == if 1 <= number <= @line_count { 1 } else { 0 }
  }

pub fn FailureLog.new() -> FailureLog {
  claim result.line_count == 0

  FailureLog {}
}

pub fn FailureLog.add_line(edit self, line: [u8]) {
  claim @line_count == old @line_count + 1

  // The line is recorded as it was read, under its own number, and earlier lines are left alone.
  claim match read_line(line) {
    :used(observation) => identical(
      @entries,
      old @entries + [Entry { line_number: @line_count, observation }],
    ) and @rejections == old @rejections
    :rejected(problem) => @rejections
        == old @rejections + [Rejection { line_number: @line_count, problem }]
      and identical(@entries, old @entries)
  }

  @line_count += 1
  match read_line(line) {
    :used(observation) => @entries.push(Entry { line_number: @line_count, observation })
    :rejected(problem) => @rejections.push(Rejection { line_number: @line_count, problem })
  }
}

pub fn FailureLog.observations(self) -> List<Observation> {
  // Every used line is there, even one that repeats another.
  claim result.size == @entries.size
  claim every i, entry in @entries { identical(result[i], entry.observation) }

  @entries.map(entry => entry.observation)
}
