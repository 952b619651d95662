// `--function` and `--histories`.
import server/scenarios { CommandResult, run_command }
import ../main { with_tool }

test "histories are printed by name, or all together" with scenarios {
  with_tool(() => {
    input = "0 compile 1 f\n1 compile 2 g h\n9 end"
    f = run_command("-f f", input: input).stdout
    g = run_command("--function 'g h'", input: input).stdout
    expect f.starts_with("History of f\n") and g.starts_with("History of g h\n")
    expect run_command("-f 'g h' -f f", input: input) == CommandResult { stdout: "{g}\n{f}" }
    expect run_command("--histories", input: input) == CommandResult { stdout: "{f}\n{g}" }
    expect run_command("--histories -f f", input: input).exit_code == 2
    expect run_command("-f f -f g", input: input)
      == CommandResult { exit_code: 2, stderr: "deopts: the log has no compilation of g\n" }
  })
}
