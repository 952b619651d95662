// These tests run the real main on a simulated machine. Those here are about its input and its
// options, and command/ has a file for each report, and for each rule that spans the reports.
import tasks
import server/scenarios { CommandResult, run_command }
import ./helpers { replayed }

const small_log = "# A comment\r\n0 compile 1 f\r\n\r\n1500 install 1\r\n3200 end"

pub fn with_tool(scene: fn()) {
  scenarios.run(main, autostart: false, files: [("small", small_log)], scene)
}

// Fails if the summary takes more than 20 MB to make.
pub fn summary_in_little_memory(input: Str) -> Text {
  tasks.isolated(limits: tasks.Limits { memory: 20 << 20 }, () => {
    render(replayed(input), Options { file: none, functions: [], histories: false })
  })
}

test "the log comes from a file or from standard input" with scenarios {
  with_tool(() => {
    expected = run_command("small")
    expect expected.exit_code == 0 and expected.stderr == ""
    expect expected.stdout.starts_with(
      "The log covers 3.200 ms, with 1 compilation of 1 function.\n"
    )
    expect run_command("", input: small_log) == expected
    expect run_command("-", input: small_log) == expected
  })
}

test "a byte-order mark is dropped at the start of the log, and nowhere else" with scenarios {
  with_tool(() => {
    expect run_command("", input: "\u{feff}{small_log}") == run_command("small")
    expect run_command("", input: "\n\u{feff}0 end\n").stderr
      .starts_with("deopts: line 2: expected a time")
  })
}

test "a log that can't be read exits with 2" with scenarios {
  with_tool(() => {
    expect run_command("x")
      == CommandResult { exit_code: 2, stderr: "deopts: \"x\": no such file or folder\n" }
  })
}

test "--top takes a whole number from 1, and no history" with scenarios {
  options = each("0", "-1", "1.5", "all", "", "1 --histories", "1 -f f")
  with_tool(() => {
    outcome = run_command("small --top {options}")
    expect outcome.exit_code == 2 and outcome.stdout == "" and outcome.stderr.contains("--top")
  })
}

test "no two reports can be asked for together" with scenarios {
  reports: List<Text> = ["--culprits", "-t x", "-f f", "--histories"]
  with_tool(() => {
    for index, report in reports {
      for other in reports[..index] {
        outcome = run_command("{report} {other}", input: "0 compile 1 f\n1 discard 1 x\n")
        expect outcome.exit_code == 2 and outcome.stdout == ""
      }
    }
  })
}
