// These tests run the real main on a simulated machine. This file has what they share, and tests
// the command line. The log is in main_log.tests, the oven times in main_times.tests, and refusals
// and doubtful fits in main_refusals.tests.
import server/scenarios { CommandResult, run_command }

// ---- Samples that the tests of the command share ----

pub const boards: Str = embed "../samples/boards.csv"
pub const readings: Str = embed "../samples/readings.csv"
pub const read_once: Str = embed "../samples/once.csv"

// These figures, like the oven times in the tests, were worked out by a separate program.
pub const boards_fit = """
  Lines: 22 used, 0 rejected
  Units: 20 failed, 580 still running

  Activation energy: 0.9834 eV (standard error 0.4301, 95% interval 0.1404 to 1.8263)
  Weibull shape: 0.4741 (standard error 0.1053)

  """

pub const readings_fit = """
  Lines: 12 used, 0 rejected
  Units: 54 failed, 1446 still running

  Activation energy: 1.3310 eV (standard error 0.3414, 95% interval 0.6618 to 2.0002)
  Weibull shape: 0.4955 (standard error 0.0863)

  """

pub const one_year = "--field-hours 8760 --use-temp 55"

// ---- Messages that they share ----

// These are written out, so that a change to the program's own wording is noticed.
pub const no_failures = "burnin: the log has no failures to fit\n"

pub const too_close =
  "burnin: a fit needs failures at two or more temperatures, at least 5 °C apart\n"

pub const unsettled = "burnin: the fit didn't settle. The log may need more failures, at different hours, or a known shape from --shape\n"
pub const unsettled_at_shape = "burnin: the fit didn't settle at the given shape\n"

pub const not_positive =
  "burnin: the fitted activation energy isn't positive, so heat doesn't speed up failures\n"

pub fn cut_short_warning(line_number: Int) -> Text {
  "burnin: warning: line {line_number} has no line ending, so the log may have been cut short\n"
}

// ---- Helpers that they share ----

pub fn with_tool(scene: fn()) {
  scenarios.run(
    main,
    autostart: false,
    files: [("boards.csv", boards), ("readings.csv", readings)],
    scene,
  )
}

// Returns the cells of the table that ends the output.
pub fn table_rows(output: Str) -> List<List<Text>> {
  (_, some(rows)) = output.cut_text("Minutes\n") else panic("there's no table in {output}")
  rows.lines().map(row => row.words().map(cell => "{cell}"))
}

// Expects every line to be used, and only the counts and these messages to be printed.
pub fn expect_refusal(arguments: Str, log: Str, failed: Int, running: Int, messages: Str) {
  expect run_command(arguments, input: log) == CommandResult {
    exit_code: 3,
    stdout: "Lines: {log.lines().size} used, 0 rejected\n"
      + "Units: {failed} failed, {running} still running\n",
    stderr: messages,
  }
}

pub fn expect_usage_error(arguments: Str, message: Str) {
  run = run_command("boards.csv {arguments}")
  expect run.exit_code == 2 and run.stdout == ""
  expect run.stderr.contains(message)
}

// ---- The command line ----

test "the log comes from a file or from standard input" with scenarios {
  with_tool(() => {
    expected = CommandResult { stdout: boards_fit }
    expect run_command("boards.csv") == expected
    expect run_command("", input: boards.trim_end())
      == CommandResult { ..expected, stderr: cut_short_warning(22) }
    expect run_command("-", input: "\u{feff}" + boards.replace("\n", "\r\n")) == expected
  })
}

test "a log that can't be opened is an error" with scenarios {
  with_tool(() => {
    expect run_command("x")
      == CommandResult { exit_code: 2, stderr: "burnin: \"x\": no such file or folder\n" }
    expect run_command("missing.csv {one_year}")
      == CommandResult { exit_code: 2, stderr: "burnin: \"missing.csv\": no such file or folder\n" }
  })
}

test "a requirement that's incomplete or impossible is an error" with scenarios {
  with_tool(() => {
    expect_usage_error("--field-hours 10", "go together")
    expect_usage_error("--use-temp 55", "go together")
    expect_usage_error("--oven 125", "--oven needs")
    expect_usage_error("--field-hours 0 --use-temp 55", "above zero")
    expect_usage_error("--field-hours nan --use-temp 55", "--field-hours")
    expect_usage_error("--field-hours inf --use-temp 55", "--field-hours")
    expect_usage_error("--field-hours 10 --use-temp -273.15", "above absolute zero")
    expect_usage_error("{one_year} --oven -300", "above absolute zero")
  })
}

test "a confidence has to be one of the five, and needs a whole requirement" with scenarios {
  with_tool(() => {
    for level in ["0.9", "50", "90.5", "100", "-90", "90%", "ninety", "nan", "90 --confidence 0"] {
      expect_usage_error(
        "{one_year} --confidence {level}",
        "--confidence has to be 60, 80, 90, 95 or 99",
      )
    }

    expect_usage_error("{one_year} --confidence", "--confidence")
    for others in ["", "--field-hours 10", "--use-temp 55", "--oven 125"] {
      expect_usage_error("--confidence 90 {others}", "--confidence needs")
    }
  })
}

test "the last confidence counts" with scenarios {
  arguments =
    "--confidence {each("99", "50")} {one_year} --oven 135 --confidence {each("80", "80.0")}"
  with_tool(() => {
    expect run_command(arguments, input: readings) == CommandResult {
      stdout: """
        {readings_fit}
        To cover 8760 field hours at 55 °C, with 80% confidence:
        Oven °C  Energy eV  Acceleration  Minutes
            135     1.0436       1385.46      380

        """,
    }
  })
}
