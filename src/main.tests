// These tests run the real main on a simulated machine.
import server/scenarios { CommandResult, run_command }

const small_log = "# A comment\r\n0 compile 1 f\r\n\r\n1500 install 1"

fn with_tool(scene: fn()) {
  scenarios.run(main, autostart: false, files: [("small", small_log)], scene)
}

test "the log comes from a file or from standard input" with scenarios {
  with_tool(() => {
    expected = CommandResult { stdout: "1 compilation\n" }
    expect run_command("small") == expected
    expect run_command("", input: small_log) == expected
    expect run_command("-", input: small_log) == expected
  })
}

test "a bad line is refused by its number" with scenarios {
  with_tool(() => {
    expect run_command("", input: "# A comment\n\n0 compile 1\n") == CommandResult {
      exit_code: 1,
      stderr: "deopts: line 3: expected TIME compile ID FUNCTION\n",
    }
  })
}

test "a contradiction is refused by its line, with no report" with scenarios {
  with_tool(() => {
    expect run_command("", input: "0 compile 1 f\n1 install 2\n") == CommandResult {
      exit_code: 1,
      stderr: "deopts: line 2: no earlier line has introduced the id 2\n",
    }
  })
}

test "a log that can't be read exits with 2" with scenarios {
  with_tool(() => {
    expect run_command("x")
      == CommandResult { exit_code: 2, stderr: "deopts: \"x\": no such file or folder\n" }
  })
}
