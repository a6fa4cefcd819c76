// How the command reads a log: what it uses, what it rejects, and when it warns of a cut.
import server/scenarios { CommandResult, run_command }
import ./failure_log
import ./main { boards, boards_fit, cut_short_warning, one_year, with_tool }

// ---- Lines that are used ----

table Line  | text: Str                    | failed: Int | running: Int | complaint: Str {
  failure   | "125,10,2"                   | 1           | 2            | ""
  survivors | "125,20,5,no failure"        | 0           | 5            | ""
  reading   | "125,20,4,3 failed since 10" | 3           | 4            | ""
  no_units  | "150,20,0,0 failed since 0"  | 0           | 0            | ""
  blank     | ""                           | 0           | 0            | "the line is blank"
  no_hours  | "125,0,2"                    | 0           | 0            | "the hours on test aren't a number above zero"
}

test "each line is counted in the totals or listed by its number" (lines: List<Line>)
    with scenarios {
  var complaints = List<Text>()
  for index, line in lines {
    if line.complaint != "" {
      complaints.push("burnin: line {index + 1} rejected: {line.complaint}")
    }
  }

  with_tool(() => {
    run = run_command("", input: lines.map(line => "{line.text}\n").join(""))
    expect run.stderr.lines().filter(line => line.contains(" rejected: ")).join("\n")
      == complaints.join("\n")
    expect run.stdout
      == "Lines: {lines.size - complaints.size} used, {complaints.size} rejected\n"
        + "Units: {lines.sum(line => line.failed)} failed, "
        + "{lines.sum(line => line.running)} still running\n"
  })
}

// Twice the evidence moves no estimate, and divides each standard error by the square root of 2.
test "every line reaches the fit, even if it repeats another" with scenarios {
  doubled = each(boards + boards, boards.lines().map(line => "{line}\n{line}\n").join(""))
  with_tool(() => {
    expect run_command("", input: doubled) == CommandResult {
      stdout: "Lines: 44 used, 0 rejected\nUnits: 40 failed, 1160 still running\n\n"
        + "Activation energy: 0.9834 eV (standard error 0.3041, 95% interval 0.3873 to 1.5794)\n"
        + "Weibull shape: 0.4741 (standard error 0.0745)\n",
    }
  })
}

test "a spreadsheet's failures, with an empty fourth field, are used" with scenarios {
  rows = boards.lines().map(line => {
    line.replace(", ", ",") + if line.ends_with("no failure") { "" } else { "," }
  })

  sheet = rows.join("\r\n").replace("125,21,0,", "125,21,0,  ") + "\r\n150,9,0,,\r\n"
  with_tool(() => {
    scenarios.write_file("sheet.csv", sheet)
    expect run_command("sheet.csv {one_year}") == CommandResult {
      exit_code: 1,
      stdout: run_command("boards.csv {one_year}").stdout.replace("0 rejected", "1 rejected"),
      stderr: "burnin: line 23 rejected: {failure_log.Problem.wrong_field_count.message}\n",
    }
  })
}

// ---- Lines that are rejected ----

test "rejected lines are listed, and leave the fit as it was" with scenarios {
  with_tool(() => {
    expect run_command("", input: "oven,hours,running\n{boards}150,3,-1\n") == CommandResult {
      exit_code: 1,
      stdout: boards_fit.replace("0 rejected", "2 rejected"),
      stderr: "burnin: line 1 rejected: {failure_log.Problem.bad_temperature.message}\n"
        + "burnin: line 24 rejected: {failure_log.Problem.bad_count.message}\n",
    }
  })
}

test "an odd line is reported under its own number, and the rest are still read" with scenarios {
  odd: List<u8> = each(
    concat(["# a comment"]),
    concat([" \t"]),
    concat(["125, 10, 0\r150, 10, 0"]),
    concat(["125, 10, 0", [0]]),
    concat([[0xff, 0xfe]]),
    concat(["x".repeat(200_000)]),
  )

  with_tool(() => {
    run = run_command("", input: concat([odd, "\n", boards, odd]))
    expect run.exit_code == 1 and run.stdout == boards_fit.replace("0 rejected", "2 rejected")
    expect run.stderr.lines().map(line => line.cut_text(" rejected: ").0)
      == ["burnin: line 1", "burnin: line 24", cut_short_warning(24).trim_end()]
  })
}

test "readings that are written wrongly are listed, and the rest are fitted" with scenarios {
  log = """
    oven, hours, still running, found
    125, 24, 0, 4 failed since 0
    125, 48, 0, 3 failed
    125, 48, 0, 3 failed since 48
    125, 48, 0, 3 failed since -1
    125, 48, 0, 1.5 failed since 24
    125, 48, 0, -3 failed since 24
    125, 168, 290, 6 failed since 24
    150, 24, 0, 13 failed since 0
    150, 168, 270, 17 failed since 24

    """

  with_tool(() => {
    run = run_command("", input: log)
    expect run.exit_code == 1
    expect run.stdout == """
      Lines: 4 used, 6 rejected
      Units: 40 failed, 560 still running

      Activation energy: 1.4552 eV (standard error 0.5594, 95% interval 0.3589 to 2.5516)
      Weibull shape: 0.4528 (standard error 0.0963)

      """
    expect run.stderr.lines()
        .map(line => line.cut_text(" rejected: ").0.trim_prefix("burnin: line "))
      == ["1", "3", "4", "5", "6", "7"]
  })
}

test "a rejected line doesn't change the exit code of a refused fit" with scenarios {
  log = each("", "100,5,0\n", "100,50,0\n150,5,0\n", "100,1,0\n100,7,0\n150,10,0\n150,70,0\n")
  with_tool(() => {
    clean = run_command(one_year, input: log)
    expect run_command(one_year, input: "\n{log}") == CommandResult {
      exit_code: 3,
      stdout: clean.stdout.replace("0 rejected", "1 rejected"),
      stderr: "burnin: line 1 rejected: the line is blank\n{clean.stderr}",
    }
  })
}

test "a rejected line leaves the oven times, and exits 1 only if all have one" with scenarios {
  (ovens, exit_code) = each(("--oven 140", u8(1)), ("--oven 140 --oven -200", u8(4)))
  with_tool(() => {
    clean = run_command("boards.csv {one_year} {ovens}")
    expect run_command("{one_year} {ovens}", input: "\n{boards}") == CommandResult {
      exit_code,
      stdout: clean.stdout.replace("0 rejected", "1 rejected"),
      stderr: "burnin: line 1 rejected: the line is blank\n{clean.stderr}",
    }
  })
}

// ---- Logs that are cut short ----

test "a log that's cut in the middle of a number is fitted with a warning" with scenarios {
  with_tool(() => {
    scenarios.write_file("cut.csv", boards[..boards.size - 2])
    expect run_command("cut.csv") == CommandResult {
      stdout: """
        Lines: 22 used, 0 rejected
        Units: 20 failed, 409 still running

        Activation energy: 2.7730 eV (standard error 0.7029, 95% interval 1.3953 to 4.1506)
        Weibull shape: 0.4892 (standard error 0.1060)

        """,
      stderr: cut_short_warning(22),
    }
  })
}

// Offers the log both as cut.csv and on standard input.
fn run_on(arguments: Str, log: [u8]) -> CommandResult {
  scenarios.write_file("cut.csv", log)
  run_command(arguments, input: log)
}

// The cuts leave last lines that are used and rejected, in logs with and without a fit.
test "a cut anywhere but after a line feed adds one warning, and changes nothing else"
    with scenarios {
  whole = "\u{feff}100,10,0\r\n\n°C\n100,70,0\n150,1,0\r\n150,7,25,no failure\n150,7,0\n"
  arguments = "{one_year} {each("cut.csv", "-")}"
  with_tool(() => {
    expect not run_on(arguments, "").stderr.contains("cut short")
    for size in 1..=whole.size {
      cut = whole.bytes[..size]
      run = run_on(arguments, cut)
      if cut.ends_with("\n") {
        expect not run.stderr.contains("cut short")
      } else {
        warning = cut_short_warning(cut.count(byte => byte == '\n') + 1)
        expect run.stderr.count(warning) == 1
        expect CommandResult { ..run, stderr: run.stderr.replace(warning, "") }
          == run_on(arguments, concat([cut, "\n"]))
      }
    }
  })
}
