// Words the results.
import ./failure_log { FailureLog, Rejection }

pub fn describe_rejection(rejection: Rejection) -> Text {
  "line {rejection.line_number} rejected: {rejection.problem.message}"
}

pub fn describe_log(log: FailureLog) -> Text {
  failures = log.entries.count(entry => entry.observation.has_failure)
  still_running = log.entries.sum(entry => i128(entry.observation.still_running))
  "Lines: {log.entries.size} used, {log.rejections.size} rejected\n"
    + "Units: {failures} failed, {still_running} still running\n"
}
