fn log_of(lines: [Str]) -> List<Observation> {
  lines.map(line => {
    :used(observation) = failure_log.read_line(line) else panic("{line} is rejected")
    observation
  })
}

test "lines that say the same are joined and put in order, and no others are joined" {
  log = log_of([
    "150, 48, 2, 1 failed since 24",
    "150, 48, 3",
    "150, 48, 0, 4 failed since 0",
    "150, 96, 0, 0 failed since 48",
    "150, 48, 0",
    "150, 48, 5, no failure",
    "150, 48, 0, 6 failed since 24",
    "150, 96, 0, 8 failed since 24",
    "125, 48, 0, 9 failed since 24",
  ])

  expect pool(log) == log_of([
    "125, 48, 0, 9 failed since 24",
    "150, 48, 0",
    "150, 48, 0",
    "150, 48, 10, no failure",
    "150, 48, 0, 4 failed since 0",
    "150, 48, 0, 7 failed since 24",
    "150, 96, 0, 8 failed since 24",
  ])
}

test "counts that are too large to join stay on their own lines" {
  most = Int.max_value()
  (running, failed) = ("150, 48, {most}, no failure", "150, 48, 0, {most} failed since 0")
  both = "150, 48, {most}, {most} failed since 0"
  expect pool(log_of([both, both])) == log_of([running, running, failed, failed])
}

test "a log without readings, or with only empty ones, stays as it was written" {
  log = log_of(["150, 9, 3", "125, 9, 1, no failure", "125, 9, 1, no failure"])
  expect pool(log) == log
  expect pool(log + log_of(["105, 9, 0, 0 failed since 0"])) == log
}
