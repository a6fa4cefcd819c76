expect read_line("125,37.5,4")
  == :used(Observation { oven: 125.0, hours: 37.5, still_running: 4, finding: :failure })

expect read_line(" -40 ,\t1e3, 45, no failure ")
  == :used(Observation { oven: -40.0, hours: 1000.0, still_running: 45, finding: :no_failure })

expect read_line([0xff]) == :rejected(:not_utf8)
expect read_line(each("", " \t")) == :rejected(:blank)
expect read_line(each("125, 10", "125 10 0", "1,2,3,4,5")) == :rejected(:wrong_field_count)
expect read_line("{each("temp", "", "-273.15", "nan", "1e999")},1,0") == :rejected(:bad_temperature)
expect read_line("125,{each("0", "-1", "", "inf", "1e-999", "10h")},0") == :rejected(:bad_hours)
expect read_line("125,10,{each("-1", "1.5", "", "9223372036854775808")}") == :rejected(:bad_count)
expect read_line(each("125,1,000,5", "125,37,5,0")) == :rejected(:bad_marker)
expect read_line("125,10,5,{each("no", "failure", "no failure yet")}") == :rejected(:bad_marker)
expect read_line("125,10,0,no failure") == :rejected(:no_units)

fn read_marker(marker: Str) -> Verdict { read_line("150, 48, 0, {marker}") }

fn reading_of(failed: Count, since: F64) -> Verdict {
  finding: Finding = :reading(Reading { failed, since })
  :used(Observation { oven: 150.0, hours: 48.0, still_running: 0, finding })
}

expect read_marker(each("6 failed since 24", "6   failed  since  2.4e1 ")) == reading_of(6, 24.0)
expect read_marker("0 failed since 0") == reading_of(0, 0.0)
expect read_marker("9223372036854775807 failed since 47.9") == reading_of(Int.max_value(), 47.9)

expect read_marker(each("6 failed", "6 failed since", "failed since 24", "6 failed since 24 h"))
  == :rejected(:bad_marker)

expect read_marker(
  each("6 Failed since 24", "6 failed SINCE 24", "6failed since 24", "no  failure")
) == :rejected(:bad_marker)

expect read_marker("6\tfailed since 24") == :rejected(:bad_marker)

expect read_marker("{each("-3", "1.5", "six", "6\t", "9223372036854775808")} failed since 24")
  == :rejected(:bad_failed_count)

expect read_marker("6 failed since {each("48", "49", "-1", "nan", "24h", "\t24")}")
  == :rejected(:bad_since)

// Returns the four fields of an observation's line. The fourth is empty for a single failure.
fn fields_of(observation: Observation) -> List<Text> {
  marker = match observation.finding {
    :failure => ""
    :no_failure => "no failure"
    :reading(reading) => "{reading.failed} failed since {reading.since}"
  }

  ["{observation.oven}", "{observation.hours}", "{observation.still_running}", marker]
}

test "an observation reads back as it was written" (observation: Observation) {
  line = fields_of(observation).filter(field => not field.is_empty()).join(", ")
  expect read_line(line) == :used(observation)
}

test "a sheet's row of four columns reads back, and a fifth is rejected" (
  observation: Observation,
) {
  padding = each("", " ", "   ", "\t")
  row = fields_of(observation).map(field => "{padding}{field}").join(",")
  expect read_line(row) == :used(observation)
  expect read_line("{row},{padding}") == :rejected(:wrong_field_count)
}

test "a damaged line doesn't disturb its neighbors" (position: u8, new_byte: u8?) {
  var damaged = copy each("125, 1.5e2, 45, no failure", "125, 48, 5, 6 failed since 24").bytes
  index = Int(position) % damaged.size
  if new_byte is some(byte) { damaged[index] = byte } else { damaged.truncate(index) }

  var log = FailureLog {}
  log.add_line("100,1,0")
  log.add_line(damaged)
  log.add_line("")
  expect log.entries[0].line_number == 1
  expect log.rejections.last() == Rejection { line_number: 3, problem: :blank }
  expect log.entries.size + log.rejections.size == 3
}

test "a line that repeats another is an observation of its own" {
  var log = FailureLog {}
  for line in ["125,10,0", "125,10,0", "", "150,10,0", "125,10,0"] { log.add_line(line) }
  expect log.observations().map(each => each.oven) == [125.0, 125.0, 150.0, 125.0]
}
