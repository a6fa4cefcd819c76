// These tests run the real main on a simulated machine.
import server/scenarios { CommandResult, run_command }

const boards: Str = embed "../samples/boards.csv"

// These figures, like the oven times below, were worked out by a separate program.
const boards_fit = """
  Lines: 22 used, 0 rejected
  Units: 20 failed, 580 still running

  Activation energy: 0.9834 eV (standard error 0.4301, 95% interval 0.1404 to 1.8263)
  Weibull shape: 0.4741 (standard error 0.1053)

  """

pub fn with_tool(scene: fn()) {
  scenarios.run(
    main,
    autostart: false,
    files: [("boards.csv", boards), ("readings.csv", readings)],
    scene,
  )
}

test "the log comes from a file or from standard input" with scenarios {
  with_tool(() => {
    expected = CommandResult { stdout: boards_fit }
    expect run_command("boards.csv") == expected
    expect run_command("", input: boards.trim_end())
      == CommandResult { ..expected, stderr: cut_short_warning(22) }
    expect run_command("-", input: "\u{feff}" + boards.replace("\n", "\r\n")) == expected
  })
}

pub const one_year = "--field-hours 8760 --use-temp 55"

test "the log's own ovens are timed, unless others are named" with scenarios {
  with_tool(() => {
    heading = "{boards_fit}\nTo cover 8760 field hours at 55 °C:\nOven °C  Acceleration  Minutes\n"
    expect run_command("boards.csv {one_year}") == CommandResult {
      stdout: heading
        + "    105         99.29     5294\n"
        + "    125        452.13     1163\n"
        + "    150       2458.49      214\n",
    }

    expect run_command("boards.csv {one_year} --oven 140 --oven 55 --oven 140.0") == CommandResult {
      stdout: heading + "     55          1.00   525600\n" + "    140       1279.93      411\n",
    }
  })
}

test "named ovens are each timed once, coolest first, and a tie isn't rounded up" with scenarios {
  arguments = "--field-hours 8.3 --use-temp 55 --oven 70 --oven 55 --oven 70.0"
  with_tool(() => {
    expect run_command(arguments, input: "\u{feff}{boards}") == CommandResult {
      stdout: """
        {boards_fit}
        To cover 8.3 field hours at 55 °C:
        Oven °C  Acceleration  Minutes
             55          1.00      498
             70          4.57      109

        """,
    }
  })
}

// Returns the cells of the table that ends the output.
fn table_rows(output: Str) -> List<List<Text>> {
  (_, some(rows)) = output.cut_text("Minutes\n") else panic("there's no table in {output}")
  rows.lines().map(row => row.words().map(cell => "{cell}"))
}

test "every oven of the log is timed, even one with only survivors" with scenarios {
  quiet = ["85", "-40", "62.5", "125.25", "70", "95", "55"]
  log = boards + quiet.map(oven => "{oven}, 24, 10, no failure\n").join("")
  with_tool(() => {
    run = run_command(one_year, input: log + "200, 0, 0\n")
    expect run.exit_code == 1
    expect table_rows(run.stdout).map(row => row[0]).join(" ")
      == "-40 55 62.5 70 85 95 105 125 125.25 150"
  })
}

// At the use temperature the energy doesn't matter, so these times can be worked out by hand.
test "a time is printed in full, and part of a minute counts as a whole one" with scenarios {
  (hours, minutes) =
    each(("0.001", "1"), ("8.3", "498"), ("8.301", "499"), ("100000000000.5", "6000000000030"))
  with_tool(() => {
    run = run_command("boards.csv --field-hours {hours} --use-temp 40.5 --oven 40.5")
    expect run.stdout.contains("To cover {hours} field hours at 40.5 °C:")
    expect table_rows(run.stdout) == [["40.5", "1.00", minutes]]
  })
}

test "an oven that would never finish gets no time, and the others still do" with scenarios {
  with_tool(() => {
    run = run_command("boards.csv {one_year} --oven -200 --oven 140")
    expect run.exit_code == 4
    expect run.stdout.ends_with(
      "   -200          0.00  too many\n    140       1279.93       411\n"
    )
    expect run.stderr.contains("too many to count")

    expect run_command("boards.csv {one_year} --oven 135 --oven -150") == CommandResult {
      exit_code: 4,
      stdout: """
        {boards_fit}
        To cover 8760 field hours at 55 °C:
        Oven °C  Acceleration   Minutes
           -150          0.00  too many
            135        912.51       576

        """,
      stderr: "burnin: an oven would need more than 9007199254740992 minutes, which is too many to count\n",
    }
  })
}

pub fn expect_usage_error(arguments: Str, message: Str) {
  run = run_command("boards.csv {arguments}")
  expect run.exit_code == 2 and run.stdout == ""
  expect run.stderr.contains(message)
}

test "a requirement that's incomplete or impossible is an error" with scenarios {
  with_tool(() => {
    expect_usage_error("--field-hours 10", "go together")
    expect_usage_error("--use-temp 55", "go together")
    expect_usage_error("--oven 125", "--oven needs")
    expect_usage_error("--field-hours 0 --use-temp 55", "above zero")
    expect_usage_error("--field-hours nan --use-temp 55", "--field-hours")
    expect_usage_error("--field-hours inf --use-temp 55", "--field-hours")
    expect_usage_error("--field-hours 10 --use-temp -273.15", "above absolute zero")
    expect_usage_error("{one_year} --oven -300", "above absolute zero")
  })
}

test "rejected lines are listed, and leave the fit as it was" with scenarios {
  with_tool(() => {
    expect run_command("", input: "oven,hours,running\n{boards}150,3,-1\n") == CommandResult {
      exit_code: 1,
      stdout: boards_fit.replace("0 rejected", "2 rejected"),
      stderr: "burnin: line 1 rejected: {failure_log.Problem.bad_temperature.message}\n"
        + "burnin: line 24 rejected: {failure_log.Problem.bad_count.message}\n",
    }
  })
}

// These are written out, so that a change to the program's own wording is noticed.
pub const no_failures = "burnin: the log has no failures to fit\n"

pub const too_close =
  "burnin: a fit needs failures at two or more temperatures, at least 5 °C apart\n"

pub const unsettled = "burnin: the fit didn't settle. The log may need more failures, at different hours, or a known shape from --shape\n"
pub const unsettled_at_shape = "burnin: the fit didn't settle at the given shape\n"

const not_positive =
  "burnin: the fitted activation energy isn't positive, so heat doesn't speed up failures\n"

// Expects every line to be used, and only the counts and these messages to be printed.
pub fn expect_refusal(arguments: Str, log: Str, failed: Int, running: Int, messages: Str) {
  expect run_command(arguments, input: log) == CommandResult {
    exit_code: 3,
    stdout: "Lines: {log.lines().size} used, 0 rejected\n"
      + "Units: {failed} failed, {running} still running\n",
    stderr: messages,
  }
}

test "a refused fit isn't printed, and gives no oven times" with scenarios {
  all_survived = "105, 168, 200, no failure\n150, 168, 180, 0 failed since 0\n"
  with_tool(() => {
    expect_refusal(one_year, "", 0, 0, no_failures)
    expect_refusal(one_year, all_survived, 0, 380, no_failures)
    expect_refusal(one_year, "100,5,0\n100,9,0\n", 2, 0, too_close)
    expect_refusal(one_year, "100,50,0\n150,5,0\n", 2, 0, unsettled)
    expect_refusal(one_year, "100,1,0\n100,7,0\n150,10,0\n150,70,0\n", 4, 0, not_positive)
  })
}

test "a rejected line doesn't change the exit code of a refused fit" with scenarios {
  log = each("", "100,5,0\n", "100,50,0\n150,5,0\n", "100,1,0\n100,7,0\n150,10,0\n150,70,0\n")
  with_tool(() => {
    clean = run_command(one_year, input: log)
    expect run_command(one_year, input: "\n{log}") == CommandResult {
      exit_code: 3,
      stdout: clean.stdout.replace("0 rejected", "1 rejected"),
      stderr: "burnin: line 1 rejected: the line is blank\n{clean.stderr}",
    }
  })
}

test "a rejected line leaves the oven times, and exits 1 only if all have one" with scenarios {
  (ovens, exit_code) = each(("--oven 140", u8(1)), ("--oven 140 --oven -200", u8(4)))
  with_tool(() => {
    clean = run_command("boards.csv {one_year} {ovens}")
    expect run_command("{one_year} {ovens}", input: "\n{boards}") == CommandResult {
      exit_code,
      stdout: clean.stdout.replace("0 rejected", "1 rejected"),
      stderr: "burnin: line 1 rejected: the line is blank\n{clean.stderr}",
    }
  })
}

test "units that last longer in the heat are refused, after a heading is rejected" with scenarios {
  log = """
    oven, hours, running
    105, 3, 0
    105, 11, 0
    105, 40, 47
    150, 30, 0
    150, 95, 0
    150, 160, 47

    """

  with_tool(() => {
    expect run_command(one_year, input: log) == CommandResult {
      exit_code: 3,
      stdout: "Lines: 6 used, 1 rejected\nUnits: 6 failed, 94 still running\n",
      stderr: "burnin: line 1 rejected: {failure_log.Problem.bad_temperature.message}\n"
        + not_positive,
    }
  })
}

// This log has too few failures to show that heat speeds them up.
const doubtful = """
  105, 20, 0
  105, 130, 0
  105, 168, 98, no failure
  140, 4, 0
  140, 33, 0
  140, 71, 0
  140, 150, 0
  140, 168, 96, no failure

  """

const doubtful_fit = """
  Lines: 8 used, 0 rejected
  Units: 6 failed, 194 still running

  Activation energy: 0.3913 eV (standard error 0.5057, 95% interval -0.6000 to 1.3825)
  Weibull shape: 0.6934 (standard error 0.2818)

  """

const interval_warning = "burnin: warning: the 95% interval reaches zero, so this log doesn't show that heat speeds up failures\n"

test "a doubtful fit still gives times without a confidence" with scenarios {
  with_tool(() => {
    expect run_command(one_year, input: doubtful) == CommandResult {
      stdout: """
        {doubtful_fit}
        To cover 8760 field hours at 55 °C:
        Oven °C  Acceleration  Minutes
            105          6.23    84356
            140         17.23    30505

        """,
      stderr: interval_warning,
    }
  })
}

test "at a confidence, a doubtful fit gives times only for cooler ovens" with scenarios {
  with_tool(() => {
    expect run_command("{one_year} --confidence 90", input: doubtful) == CommandResult {
      exit_code: 3,
      stdout: doubtful_fit,
      stderr: interval_warning
        + "burnin: the energy's lower bound isn't positive at this --confidence, so there are no oven times. The log may need more failures\n",
    }

    expect run_command("--field-hours 100 --use-temp 55 --confidence 90 --oven 40", input: doubtful)
      == CommandResult {
        stdout: """
          {doubtful_fit}
          To cover 100 field hours at 55 °C, with 90% confidence:
          Oven °C  Energy eV  Acceleration  Minutes
               40     1.0394          0.17    34898

          """,
        stderr: interval_warning,
      }
  })
}

test "a fit that can't be told from zero comes with a warning" with scenarios {
  with_tool(() => {
    run = run_command("", input: "100,10,0\n100,70,0\n150,9,0\n150,60,0\n")
    expect run.exit_code == 0
    expect run.stdout.contains("95% interval -0.3863 to 0.4680")
    expect run.stderr.starts_with("burnin: warning: the 95% interval reaches zero")
  })
}

test "a warning changes neither the exit code nor the oven times" with scenarios {
  (extra_line, exit_code) = each(("", u8(0)), ("\n", u8(1)))
  arguments = one_year + each("", " --oven 150 --oven 100")
  with_tool(() => {
    run = run_command(arguments, input: "100,10,0\n100,70,0\n150,9,0\n150,60,0\n{extra_line}")
    expect run.exit_code == exit_code and run.stderr.contains("warning")
    expect table_rows(run.stdout).map(row => row[0]) == ["100", "150"]
  })
}

test "a log that can't be opened is an error" with scenarios {
  with_tool(() => {
    expect run_command("x")
      == CommandResult { exit_code: 2, stderr: "burnin: \"x\": no such file or folder\n" }
    expect run_command("missing.csv {one_year}")
      == CommandResult { exit_code: 2, stderr: "burnin: \"missing.csv\": no such file or folder\n" }
  })
}

test "an odd line is reported under its own number, and the rest are still read" with scenarios {
  odd: List<u8> = each(
    concat(["# a comment"]),
    concat([" \t"]),
    concat(["125, 10, 0\r150, 10, 0"]),
    concat(["125, 10, 0", [0]]),
    concat([[0xff, 0xfe]]),
    concat(["x".repeat(200_000)]),
  )

  with_tool(() => {
    run = run_command("", input: concat([odd, "\n", boards, odd]))
    expect run.exit_code == 1 and run.stdout == boards_fit.replace("0 rejected", "2 rejected")
    expect run.stderr.lines().map(line => line.cut_text(" rejected: ").0)
      == ["burnin: line 1", "burnin: line 24", cut_short_warning(24).trim_end()]
  })
}

table Line  | text: Str                    | failed: Int | running: Int | complaint: Str {
  failure   | "125,10,2"                   | 1           | 2            | ""
  survivors | "125,20,5,no failure"        | 0           | 5            | ""
  reading   | "125,20,4,3 failed since 10" | 3           | 4            | ""
  no_units  | "150,20,0,0 failed since 0"  | 0           | 0            | ""
  blank     | ""                           | 0           | 0            | "the line is blank"
  no_hours  | "125,0,2"                    | 0           | 0            | "the hours on test aren't a number above zero"
}

test "each line is counted in the totals or listed by its number" (lines: List<Line>)
    with scenarios {
  var complaints = List<Text>()
  for index, line in lines {
    if line.complaint != "" {
      complaints.push("burnin: line {index + 1} rejected: {line.complaint}")
    }
  }

  with_tool(() => {
    run = run_command("", input: lines.map(line => "{line.text}\n").join(""))
    expect run.stderr.lines().filter(line => line.contains(" rejected: ")).join("\n")
      == complaints.join("\n")
    expect run.stdout
      == "Lines: {lines.size - complaints.size} used, {complaints.size} rejected\n"
        + "Units: {lines.sum(line => line.failed)} failed, "
        + "{lines.sum(line => line.running)} still running\n"
  })
}

// Twice the evidence moves no estimate, and divides each standard error by the square root of 2.
test "every line reaches the fit, even if it repeats another" with scenarios {
  doubled = each(boards + boards, boards.lines().map(line => "{line}\n{line}\n").join(""))
  with_tool(() => {
    expect run_command("", input: doubled) == CommandResult {
      stdout: "Lines: 44 used, 0 rejected\nUnits: 40 failed, 1160 still running\n\n"
        + "Activation energy: 0.9834 eV (standard error 0.3041, 95% interval 0.3873 to 1.5794)\n"
        + "Weibull shape: 0.4741 (standard error 0.0745)\n",
    }
  })
}

// The oven would need 129 minutes, but 4 times its acceleration is too large for a float.
test "a field life that's too long to work with gets no time that's too short" with scenarios {
  with_tool(() => {
    expect_usage_error("--field-hours 1e308 --use-temp -257.7 --oven 105", "--field-hours")
  })
}

const readings: Str = embed "../samples/readings.csv"

const readings_fit = """
  Lines: 12 used, 0 rejected
  Units: 54 failed, 1446 still running

  Activation energy: 1.3310 eV (standard error 0.3414, 95% interval 0.6618 to 2.0002)
  Weibull shape: 0.4955 (standard error 0.0863)

  """

test "a log of readings is fitted, and its ovens are timed" with scenarios {
  with_tool(() => {
    expect run_command(one_year, input: readings) == CommandResult {
      stdout: """
        {readings_fit}
        To cover 8760 field hours at 55 °C:
        Oven °C  Acceleration  Minutes
            105        504.43     1042
            125       3925.07      134
            150      38833.49       14

        """,
    }
  })
}

test "readings mix with other lines, and one with no units has its oven timed" with scenarios {
  log = """
    150, 0.9, 0
    150, 5.5, 0
    150, 18, 0
    150, 43, 0
    150, 112, 45
    110, 24, 0, 1 failed since 0
    110, 24, 0, 2  failed  since  0
    110, 72.5, 10, 1 failed since 24
    110, 168, 0, 2 failed since 48
    110, 168, 284, no failure
    110, 168, 0, 0 failed since 72.5
    135, 24, 0, 0 failed since 0

    """

  with_tool(() => {
    expect run_command("--field-hours 720 --use-temp 40", input: log) == CommandResult {
      stdout: """
        Lines: 12 used, 0 rejected
        Units: 11 failed, 339 still running

        Activation energy: 1.4639 eV (standard error 0.6712, 95% interval 0.1484 to 2.7794)
        Weibull shape: 0.4331 (standard error 0.1521)

        To cover 720 field hours at 40 °C:
        Oven °C  Acceleration  Minutes
            110      20150.52        3
            135     304597.12        1
            150    1331970.91        1

        """,
    }
  })
}

test "readings that are written wrongly are listed, and the rest are fitted" with scenarios {
  log = """
    oven, hours, still running, found
    125, 24, 0, 4 failed since 0
    125, 48, 0, 3 failed
    125, 48, 0, 3 failed since 48
    125, 48, 0, 3 failed since -1
    125, 48, 0, 1.5 failed since 24
    125, 48, 0, -3 failed since 24
    125, 168, 290, 6 failed since 24
    150, 24, 0, 13 failed since 0
    150, 168, 270, 17 failed since 24

    """

  with_tool(() => {
    run = run_command("", input: log)
    expect run.exit_code == 1
    expect run.stdout == """
      Lines: 4 used, 6 rejected
      Units: 40 failed, 560 still running

      Activation energy: 1.4552 eV (standard error 0.5594, 95% interval 0.3589 to 2.5516)
      Weibull shape: 0.4528 (standard error 0.0963)

      """
    expect run.stderr.lines()
        .map(line => line.cut_text(" rejected: ").0.trim_prefix("burnin: line "))
      == ["1", "3", "4", "5", "6", "7"]
  })
}

pub const read_once = """
  105, 168, 990, 10 failed since 0
  125, 168, 976, 24 failed since 0
  150, 168, 941, 59 failed since 0

  """

test "at a confidence, the table names it and shows the energy behind each row" with scenarios {
  with_tool(() => {
    expect run_command("readings.csv {one_year} --confidence 90") == CommandResult {
      stdout: """
        {readings_fit}
        To cover 8760 field hours at 55 °C, with 90% confidence:
        Oven °C  Energy eV  Acceleration  Minutes
            105     0.8934         65.20     8062
            125     0.8934        258.44     2034
            150     0.8934       1203.60      437

        """,
    }

    expect run_command("boards.csv {one_year} --confidence 60") == CommandResult {
      stdout: """
        {boards_fit}
        To cover 8760 field hours at 55 °C, with 60% confidence:
        Oven °C  Energy eV  Acceleration  Minutes
            105     0.8744         59.66     8811
            125     0.8744        229.64     2289
            150     0.8744       1035.08      508

        """,
    }
  })
}

test "a confidence works with a given shape, named ovens and a rejected line" with scenarios {
  arguments = "--shape 0.5 --confidence 95 --field-hours 43800 --use-temp 40 --oven 140 --oven 115"
  with_tool(() => {
    expect run_command(arguments, input: "oven, hours, taken out, found\n{read_once}")
      == CommandResult {
        exit_code: 1,
        stdout: """
          Lines: 3 used, 1 rejected
          Units: 93 failed, 2907 still running

          Activation energy: 1.0913 eV (standard error 0.1826, 95% interval 0.7335 to 1.4492)
          Weibull shape: 0.5000 (given)

          To cover 43800 field hours at 40 °C, with 95% confidence:
          Oven °C  Energy eV  Acceleration  Minutes
              115     0.7910        288.30     9116
              140     0.7910       1205.97     2180

          """,
        stderr: "burnin: line 1 rejected: {failure_log.Problem.bad_temperature.message}\n",
      }
  })
}

test "an oven that's cooler than the field is timed from the upper bound" with scenarios {
  with_tool(() => {
    expect run_command("readings.csv --field-hours 1000 --use-temp 125 --confidence 99")
      == CommandResult {
        stdout: """
          {readings_fit}
          To cover 1000 field hours at 125 °C, with 99% confidence:
          Oven °C  Energy eV  Acceleration  Minutes
              105     2.1253          0.04  1588365
              125     0.5367          1.00    60000
              150     0.5367          2.52    23813

          """,
      }
  })
}

test "the last confidence counts" with scenarios {
  arguments =
    "--confidence {each("99", "50")} {one_year} --oven 135 --confidence {each("80", "80.0")}"
  with_tool(() => {
    expect run_command(arguments, input: readings) == CommandResult {
      stdout: """
        {readings_fit}
        To cover 8760 field hours at 55 °C, with 80% confidence:
        Oven °C  Energy eV  Acceleration  Minutes
            135     1.0436       1385.46      380

        """,
    }
  })
}

test "a log with no fit is refused in the same way at a confidence" with scenarios {
  log = "125, 24, 0, 3 failed since 0\n125, 168, 190, 7 failed since 24\n"
  with_tool(() => {
    expect_refusal("{one_year} --confidence 90", log, 10, 190, too_close)
  })
}

test "a confidence has to be one of the five, and needs a whole requirement" with scenarios {
  with_tool(() => {
    for level in ["0.9", "50", "90.5", "100", "-90", "90%", "ninety", "nan", "90 --confidence 0"] {
      expect_usage_error(
        "{one_year} --confidence {level}",
        "--confidence has to be 60, 80, 90, 95 or 99",
      )
    }

    expect_usage_error("{one_year} --confidence", "--confidence")
    for others in ["", "--field-hours 10", "--use-temp 55", "--oven 125"] {
      expect_usage_error("--confidence 90 {others}", "--confidence needs")
    }
  })
}

// At 99%, the energy of 0.9834 eV less 2.326348 errors of 0.4301 is below zero.
test "a lower bound that isn't positive leaves the fit, but gives no table" with scenarios {
  arguments = "{one_year} --confidence 99 {each("", "--oven 55", "--oven 40 --oven 125")}"
  with_tool(() => {
    message = "burnin: {report.too_uncertain}\n"
    expect run_command("boards.csv {arguments}")
      == CommandResult { exit_code: 3, stdout: boards_fit, stderr: message }
    expect run_command(arguments, input: "\n{boards}") == CommandResult {
      exit_code: 3,
      stdout: boards_fit.replace("0 rejected", "1 rejected"),
      stderr: "burnin: line 1 rejected: the line is blank\n{message}",
    }
  })
}

test "cooler ovens need no lower bound, but may need too many minutes" with scenarios {
  with_tool(() => {
    arguments = "boards.csv {one_year} --confidence 99 --oven 40"
    run = run_command(arguments)
    expect run.exit_code == 0 and run.stderr == ""
    expect table_rows(run.stdout) == [["40", "1.9839", "0.03", "15140017"]]

    with_cold_oven = run_command("{arguments} --oven -200")
    expect with_cold_oven.exit_code == 4
    expect table_rows(with_cold_oven.stdout)
      == [["-200", "1.9839", "0.00", "too", "many"], ["40", "1.9839", "0.03", "15140017"]]
  })
}

pub fn cut_short_warning(line_number: Int) -> Text {
  "burnin: warning: line {line_number} has no line ending, so the log may have been cut short\n"
}

test "a log that's cut in the middle of a number is fitted with a warning" with scenarios {
  with_tool(() => {
    scenarios.write_file("cut.csv", boards[..boards.size - 2])
    expect run_command("cut.csv") == CommandResult {
      stdout: """
        Lines: 22 used, 0 rejected
        Units: 20 failed, 409 still running

        Activation energy: 2.7730 eV (standard error 0.7029, 95% interval 1.3953 to 4.1506)
        Weibull shape: 0.4892 (standard error 0.1060)

        """,
      stderr: cut_short_warning(22),
    }
  })
}

// The cuts leave last lines that are used and rejected, in logs with and without a fit.
test "a cut anywhere but after a line feed adds one warning, and changes nothing else"
    with scenarios {
  whole = "\u{feff}100,10,0\r\n\n°C\n100,70,0\n150,1,0\r\n150,7,25,no failure\n150,7,0\n"
  arguments = "{one_year} {each("cut.csv", "-")}"
  with_tool(() => {
    expect not run_on(arguments, "").stderr.contains("cut short")
    for size in 1..=whole.size {
      cut = whole.bytes[..size]
      run = run_on(arguments, cut)
      if cut.ends_with("\n") {
        expect not run.stderr.contains("cut short")
      } else {
        warning = cut_short_warning(cut.count(byte => byte == '\n') + 1)
        expect run.stderr.count(warning) == 1
        expect CommandResult { ..run, stderr: run.stderr.replace(warning, "") }
          == run_on(arguments, concat([cut, "\n"]))
      }
    }
  })
}

// Offers the log both as cut.csv and on standard input.
fn run_on(arguments: Str, log: [u8]) -> CommandResult {
  scenarios.write_file("cut.csv", log)
  run_command(arguments, input: log)
}

test "a spreadsheet's failures, with an empty fourth field, are used" with scenarios {
  rows = boards.lines().map(line => {
    line.replace(", ", ",") + if line.ends_with("no failure") { "" } else { "," }
  })

  sheet = rows.join("\r\n").replace("125,21,0,", "125,21,0,  ") + "\r\n150,9,0,,\r\n"
  with_tool(() => {
    scenarios.write_file("sheet.csv", sheet)
    expect run_command("sheet.csv {one_year}") == CommandResult {
      exit_code: 1,
      stdout: run_command("boards.csv {one_year}").stdout.replace("0 rejected", "1 rejected"),
      stderr: "burnin: line 23 rejected: {failure_log.Problem.wrong_field_count.message}\n",
    }
  })
}
