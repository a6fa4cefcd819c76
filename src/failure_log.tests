expect read_line("125,37.5,4")
  == :used(Observation { oven: 125.0, hours: 37.5, still_running: 4, finding: :failure })

expect read_line(" -40 ,\t1e3, 45, no failure ")
  == :used(Observation { oven: -40.0, hours: 1000.0, still_running: 45, finding: :no_failure })

expect read_line([0xff]) == :rejected(:not_utf8)
expect read_line(each("", " \t")) == :rejected(:blank)
expect read_line(each("125, 10", "125 10 0", "1,2,3,4,5")) == :rejected(:wrong_field_count)
expect read_line("{each("temp", "", "-273.15", "nan", "1e999")},1,0") == :rejected(:bad_temperature)
expect read_line("125,{each("0", "-1", "", "inf", "1e-999", "10h")},0") == :rejected(:bad_hours)
expect read_line("125,10,{each("-1", "1.5", "", "9223372036854775808")}") == :rejected(:bad_count)
expect read_line(each("125,1,000,5", "125,37,5,0", "125,10,5,")) == :rejected(:bad_marker)
expect read_line("125,10,5,{each("no", "failure", "no failure yet")}") == :rejected(:bad_marker)
expect read_line("125,10,0,no failure") == :rejected(:no_units)

test "an observation reads back as it was written" (observation: Observation) {
  marker = if observation.finding is :failure { "" } else { ", no failure" }
  line = "{observation.oven}, {observation.hours}, {observation.still_running}{marker}"
  expect read_line(line) == :used(observation)
}

test "a damaged line doesn't disturb its neighbors" (position: u8, new_byte: u8?) {
  var damaged = copy "125, 1.5e2, 45, no failure".bytes
  index = Int(position) % damaged.size
  if new_byte is some(byte) { damaged[index] = byte } else { damaged.truncate(index) }

  var log = FailureLog.new()
  log.add_line("100,1,0")
  log.add_line(damaged)
  log.add_line("")
  expect log.entries[0].line_number == 1
  expect log.rejections.last() == Rejection { line_number: 3, problem: :blank }
  expect log.entries.size + log.rejections.size == 3
}

test "a line that repeats another is an observation of its own" {
  var log = FailureLog.new()
  for line in ["125,10,0", "125,10,0", "", "150,10,0", "125,10,0"] { log.add_line(line) }
  expect log.observations().map(each => each.oven) == [125.0, 125.0, 150.0, 125.0]
}
