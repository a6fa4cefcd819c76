// These tests run the real main on a simulated machine.
import server/scenarios { CommandResult, run_command }

fn with_tool(scene: fn()) {
  scenarios.run(main, autostart: false, files: [("log.csv", "125,10,0\n150,4,7\n")], scene)
}

test "the log comes from a file or from standard input" with scenarios {
  with_tool(() => {
    expected = CommandResult {
      stdout: "Lines: 2 used, 0 rejected\nUnits: 2 failed, 7 still running\n",
    }

    expect run_command("log.csv") == expected
    expect run_command("", input: "125,10,0\n150,4,7") == expected
    expect run_command("-", input: "\u{feff}125,10,0\r\n150,4,7\r\n") == expected
  })
}

test "a log that can't be opened is an error" with scenarios {
  with_tool(() => {
    expect run_command("x")
      == CommandResult { exit_code: 2, stderr: "burnin: \"x\": no such file or folder\n" }
  })
}

table Line  | text: Str             | failed: Int | running: Int | complaint: Str {
  failure   | "125,10,2"            | 1           | 2            | ""
  survivors | "125,20,5,no failure" | 0           | 5            | ""
  blank     | ""                    | 0           | 0            | "the line is blank"
  no_hours  | "125,0,2"             | 0           | 0            | "the hours on test aren't a number above zero"
}

test "each line is counted in the totals or listed by its number" (lines: List<Line>)
    with scenarios {
  var complaints = List<Text>()
  for index, line in lines {
    if line.complaint != "" {
      complaints.push("burnin: line {index + 1} rejected: {line.complaint}")
    }
  }

  with_tool(() => {
    run = run_command("", input: lines.map(line => "{line.text}\n").join(""))
    expect run.stderr.lines().filter(line => line.contains(" rejected: ")).join("\n")
      == complaints.join("\n")
    expect run.stdout
      == "Lines: {lines.size - complaints.size} used, {complaints.size} rejected\n"
        + "Units: {lines.sum(line => line.failed)} failed, "
        + "{lines.sum(line => line.running)} still running\n"
  })
}
