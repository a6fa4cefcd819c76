// The table of oven times that the command prints.
import server/scenarios { CommandResult, run_command }
import ./failure_log
import ./main {
  boards, boards_fit, expect_usage_error, one_year, read_once, readings, readings_fit, table_rows,
  with_tool,
}
import ./report

// ---- Which ovens are timed ----

test "the log's own ovens are timed, unless others are named" with scenarios {
  with_tool(() => {
    heading = "{boards_fit}\nTo cover 8760 field hours at 55 °C:\nOven °C  Acceleration  Minutes\n"
    expect run_command("boards.csv {one_year}") == CommandResult {
      stdout: heading
        + "    105         99.29     5294\n"
        + "    125        452.13     1163\n"
        + "    150       2458.49      214\n",
    }

    expect run_command("boards.csv {one_year} --oven 140 --oven 55 --oven 140.0") == CommandResult {
      stdout: heading + "     55          1.00   525600\n" + "    140       1279.93      411\n",
    }
  })
}

test "named ovens are each timed once, coolest first, and a tie isn't rounded up" with scenarios {
  arguments = "--field-hours 8.3 --use-temp 55 --oven 70 --oven 55 --oven 70.0"
  with_tool(() => {
    expect run_command(arguments, input: "\u{feff}{boards}") == CommandResult {
      stdout: """
        {boards_fit}
        To cover 8.3 field hours at 55 °C:
        Oven °C  Acceleration  Minutes
             55          1.00      498
             70          4.57      109

        """,
    }
  })
}

test "every oven of the log is timed, even one with only survivors" with scenarios {
  quiet = ["85", "-40", "62.5", "125.25", "70", "95", "55"]
  log = boards + quiet.map(oven => "{oven}, 24, 10, no failure\n").join("")
  with_tool(() => {
    run = run_command(one_year, input: log + "200, 0, 0\n")
    expect run.exit_code == 1
    expect table_rows(run.stdout).map(row => row[0]).join(" ")
      == "-40 55 62.5 70 85 95 105 125 125.25 150"
  })
}

test "a log of readings is fitted, and its ovens are timed" with scenarios {
  with_tool(() => {
    expect run_command(one_year, input: readings) == CommandResult {
      stdout: """
        {readings_fit}
        To cover 8760 field hours at 55 °C:
        Oven °C  Acceleration  Minutes
            105        504.43     1042
            125       3925.07      134
            150      38833.49       14

        """,
    }
  })
}

test "readings mix with other lines, and one with no units has its oven timed" with scenarios {
  log = """
    150, 0.9, 0
    150, 5.5, 0
    150, 18, 0
    150, 43, 0
    150, 112, 45
    110, 24, 0, 1 failed since 0
    110, 24, 0, 2  failed  since  0
    110, 72.5, 10, 1 failed since 24
    110, 168, 0, 2 failed since 48
    110, 168, 284, no failure
    110, 168, 0, 0 failed since 72.5
    135, 24, 0, 0 failed since 0

    """

  with_tool(() => {
    expect run_command("--field-hours 720 --use-temp 40", input: log) == CommandResult {
      stdout: """
        Lines: 12 used, 0 rejected
        Units: 11 failed, 339 still running

        Activation energy: 1.4639 eV (standard error 0.6712, 95% interval 0.1484 to 2.7794)
        Weibull shape: 0.4331 (standard error 0.1521)

        To cover 720 field hours at 40 °C:
        Oven °C  Acceleration  Minutes
            110      20150.52        3
            135     304597.12        1
            150    1331970.91        1

        """,
    }
  })
}

// ---- Whole minutes, and too many of them ----

// At the use temperature the energy doesn't matter, so these times can be worked out by hand.
test "a time is printed in full, and part of a minute counts as a whole one" with scenarios {
  (hours, minutes) =
    each(("0.001", "1"), ("8.3", "498"), ("8.301", "499"), ("100000000000.5", "6000000000030"))
  with_tool(() => {
    run = run_command("boards.csv --field-hours {hours} --use-temp 40.5 --oven 40.5")
    expect run.stdout.contains("To cover {hours} field hours at 40.5 °C:")
    expect table_rows(run.stdout) == [["40.5", "1.00", minutes]]
  })
}

test "an oven that would never finish gets no time, and the others still do" with scenarios {
  with_tool(() => {
    run = run_command("boards.csv {one_year} --oven -200 --oven 140")
    expect run.exit_code == 4
    expect run.stdout.ends_with(
      "   -200          0.00  too many\n    140       1279.93       411\n"
    )
    expect run.stderr.contains("too many to count")

    expect run_command("boards.csv {one_year} --oven 135 --oven -150") == CommandResult {
      exit_code: 4,
      stdout: """
        {boards_fit}
        To cover 8760 field hours at 55 °C:
        Oven °C  Acceleration   Minutes
           -150          0.00  too many
            135        912.51       576

        """,
      stderr: "burnin: an oven would need more than 9007199254740992 minutes, which is too many to count\n",
    }
  })
}

// The oven would need 129 minutes, but 4 times its acceleration is too large for a float.
test "a field life that's too long to work with gets no time that's too short" with scenarios {
  with_tool(() => {
    expect_usage_error("--field-hours 1e308 --use-temp -257.7 --oven 105", "--field-hours")
  })
}

// ---- Times at a confidence ----

test "at a confidence, the table names it and shows the energy behind each row" with scenarios {
  with_tool(() => {
    expect run_command("readings.csv {one_year} --confidence 90") == CommandResult {
      stdout: """
        {readings_fit}
        To cover 8760 field hours at 55 °C, with 90% confidence:
        Oven °C  Energy eV  Acceleration  Minutes
            105     0.8934         65.20     8062
            125     0.8934        258.44     2034
            150     0.8934       1203.60      437

        """,
    }

    expect run_command("boards.csv {one_year} --confidence 60") == CommandResult {
      stdout: """
        {boards_fit}
        To cover 8760 field hours at 55 °C, with 60% confidence:
        Oven °C  Energy eV  Acceleration  Minutes
            105     0.8744         59.66     8811
            125     0.8744        229.64     2289
            150     0.8744       1035.08      508

        """,
    }
  })
}

test "a confidence works with a given shape, named ovens and a rejected line" with scenarios {
  arguments = "--shape 0.5 --confidence 95 --field-hours 43800 --use-temp 40 --oven 140 --oven 115"
  with_tool(() => {
    expect run_command(arguments, input: "oven, hours, taken out, found\n{read_once}")
      == CommandResult {
        exit_code: 1,
        stdout: """
          Lines: 3 used, 1 rejected
          Units: 93 failed, 2907 still running

          Activation energy: 1.0913 eV (standard error 0.1826, 95% interval 0.7335 to 1.4492)
          Weibull shape: 0.5000 (given)

          To cover 43800 field hours at 40 °C, with 95% confidence:
          Oven °C  Energy eV  Acceleration  Minutes
              115     0.7910        288.30     9116
              140     0.7910       1205.97     2180

          """,
        stderr: "burnin: line 1 rejected: {failure_log.Problem.bad_temperature.message}\n",
      }
  })
}

test "an oven that's cooler than the field is timed from the upper bound" with scenarios {
  with_tool(() => {
    expect run_command("readings.csv --field-hours 1000 --use-temp 125 --confidence 99")
      == CommandResult {
        stdout: """
          {readings_fit}
          To cover 1000 field hours at 125 °C, with 99% confidence:
          Oven °C  Energy eV  Acceleration  Minutes
              105     2.1253          0.04  1588365
              125     0.5367          1.00    60000
              150     0.5367          2.52    23813

          """,
      }
  })
}

// At 99%, the energy of 0.9834 eV less 2.326348 errors of 0.4301 is below zero.
test "a lower bound that isn't positive leaves the fit, but gives no table" with scenarios {
  arguments = "{one_year} --confidence 99 {each("", "--oven 55", "--oven 40 --oven 125")}"
  with_tool(() => {
    message = "burnin: {report.too_uncertain}\n"
    expect run_command("boards.csv {arguments}")
      == CommandResult { exit_code: 3, stdout: boards_fit, stderr: message }
    expect run_command(arguments, input: "\n{boards}") == CommandResult {
      exit_code: 3,
      stdout: boards_fit.replace("0 rejected", "1 rejected"),
      stderr: "burnin: line 1 rejected: the line is blank\n{message}",
    }
  })
}

test "cooler ovens need no lower bound, but may need too many minutes" with scenarios {
  with_tool(() => {
    arguments = "boards.csv {one_year} --confidence 99 --oven 40"
    run = run_command(arguments)
    expect run.exit_code == 0 and run.stderr == ""
    expect table_rows(run.stdout) == [["40", "1.9839", "0.03", "15140017"]]

    with_cold_oven = run_command("{arguments} --oven -200")
    expect with_cold_oven.exit_code == 4
    expect table_rows(with_cold_oven.stdout)
      == [["-200", "1.9839", "0.00", "too", "many"], ["40", "1.9839", "0.03", "15140017"]]
  })
}
