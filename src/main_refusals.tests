// What the command prints when it refuses a fit, or has doubts about one.
import server/scenarios { CommandResult, run_command }
import ./failure_log
import ./main {
  expect_refusal, no_failures, not_positive, one_year, table_rows, too_close, unsettled, with_tool,
}

// ---- Refusals ----

test "a refused fit isn't printed, and gives no oven times" with scenarios {
  all_survived = "105, 168, 200, no failure\n150, 168, 180, 0 failed since 0\n"
  with_tool(() => {
    expect_refusal(one_year, "", 0, 0, no_failures)
    expect_refusal(one_year, all_survived, 0, 380, no_failures)
    expect_refusal(one_year, "100,5,0\n100,9,0\n", 2, 0, too_close)
    expect_refusal(one_year, "100,50,0\n150,5,0\n", 2, 0, unsettled)
    expect_refusal(one_year, "100,1,0\n100,7,0\n150,10,0\n150,70,0\n", 4, 0, not_positive)
  })
}

test "units that last longer in the heat are refused, after a heading is rejected" with scenarios {
  log = """
    oven, hours, running
    105, 3, 0
    105, 11, 0
    105, 40, 47
    150, 30, 0
    150, 95, 0
    150, 160, 47

    """

  with_tool(() => {
    expect run_command(one_year, input: log) == CommandResult {
      exit_code: 3,
      stdout: "Lines: 6 used, 1 rejected\nUnits: 6 failed, 94 still running\n",
      stderr: "burnin: line 1 rejected: {failure_log.Problem.bad_temperature.message}\n"
        + not_positive,
    }
  })
}

test "a log with no fit is refused in the same way at a confidence" with scenarios {
  log = "125, 24, 0, 3 failed since 0\n125, 168, 190, 7 failed since 24\n"
  with_tool(() => {
    expect_refusal("{one_year} --confidence 90", log, 10, 190, too_close)
  })
}

// ---- A 95% interval that reaches zero ----

test "a fit that can't be told from zero comes with a warning" with scenarios {
  with_tool(() => {
    run = run_command("", input: "100,10,0\n100,70,0\n150,9,0\n150,60,0\n")
    expect run.exit_code == 0
    expect run.stdout.contains("95% interval -0.3863 to 0.4680")
    expect run.stderr.starts_with("burnin: warning: the 95% interval reaches zero")
  })
}

test "a warning changes neither the exit code nor the oven times" with scenarios {
  (extra_line, exit_code) = each(("", u8(0)), ("\n", u8(1)))
  arguments = one_year + each("", " --oven 150 --oven 100")
  with_tool(() => {
    run = run_command(arguments, input: "100,10,0\n100,70,0\n150,9,0\n150,60,0\n{extra_line}")
    expect run.exit_code == exit_code and run.stderr.contains("warning")
    expect table_rows(run.stdout).map(row => row[0]) == ["100", "150"]
  })
}

// This log has too few failures to show that heat speeds them up.
const doubtful = """
  105, 20, 0
  105, 130, 0
  105, 168, 98, no failure
  140, 4, 0
  140, 33, 0
  140, 71, 0
  140, 150, 0
  140, 168, 96, no failure

  """

const doubtful_fit = """
  Lines: 8 used, 0 rejected
  Units: 6 failed, 194 still running

  Activation energy: 0.3913 eV (standard error 0.5057, 95% interval -0.6000 to 1.3825)
  Weibull shape: 0.6934 (standard error 0.2818)

  """

const interval_warning = "burnin: warning: the 95% interval reaches zero, so this log doesn't show that heat speeds up failures\n"

test "a doubtful fit still gives times without a confidence" with scenarios {
  with_tool(() => {
    expect run_command(one_year, input: doubtful) == CommandResult {
      stdout: """
        {doubtful_fit}
        To cover 8760 field hours at 55 °C:
        Oven °C  Acceleration  Minutes
            105          6.23    84356
            140         17.23    30505

        """,
      stderr: interval_warning,
    }
  })
}

test "at a confidence, a doubtful fit gives times only for cooler ovens" with scenarios {
  with_tool(() => {
    expect run_command("{one_year} --confidence 90", input: doubtful) == CommandResult {
      exit_code: 3,
      stdout: doubtful_fit,
      stderr: interval_warning
        + "burnin: the energy's lower bound isn't positive at this --confidence, so there are no oven times. The log may need more failures\n",
    }

    expect run_command("--field-hours 100 --use-temp 55 --confidence 90 --oven 40", input: doubtful)
      == CommandResult {
        stdout: """
          {doubtful_fit}
          To cover 100 field hours at 55 °C, with 90% confidence:
          Oven °C  Energy eV  Acceleration  Minutes
               40     1.0394          0.17    34898

          """,
        stderr: interval_warning,
      }
  })
}
