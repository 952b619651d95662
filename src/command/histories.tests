// `--function` and `--histories`.
import server/scenarios { CommandResult, run_command }
import ../main { with_tool }

test "histories are printed by name, or all together" with scenarios {
  with_tool(() => {
    input = "0 compile 1 f\n1 compile 2 g h\n9 end"
    f = run_command("-f f", input: input).stdout
    g = run_command("--function 'g h'", input: input).stdout
    expect f.starts_with("History of f\n") and g.starts_with("History of g h\n")
    expect run_command("-f 'g h' -f f", input: input) == CommandResult { stdout: "{g}\n{f}" }
    expect run_command("--histories", input: input) == CommandResult { stdout: "{f}\n{g}" }
    expect run_command("--histories -f f", input: input).exit_code == 2
    expect run_command("-f f -f g", input: input)
      == CommandResult { exit_code: 2, stderr: "deopts: the log has no compilation of g\n" }
  })
}

test "a history gives each compilation's fate, and a name has to match with case" with scenarios {
  input = """
    0 compile 1 leaf
    0 assume 1 A
    1000 install 1
    2000 compile 2 top
    2000 inline 2 1
    4000 install 2
    5000 retire 1
    8000 invalidate A
    9000 compile 3 top
    10000 discard 3 too large
    12000 install 3
    13000 compile 4 top
    20000 end

    """
  stdout = """
    History of top
      from ms   to ms  length ms  speed
        2.000   4.000      2.000  slow
        4.000   8.000      4.000  fast
        8.000  20.000     12.000  slow

      id  line  started ms  compiling ms  ended ms  fate
      2      4       2.000         2.000     8.000  broken assumption: A (in its copy of leaf)
      3      9       9.000         3.000    10.000  stated reason: too large
      4     12      13.000         7.000         -  still compiling

    History of leaf
      from ms   to ms  length ms  speed
        0.000   1.000      1.000  slow
        1.000   5.000      4.000  fast
        5.000  20.000     15.000  slow

      id  line  started ms  compiling ms  ended ms  fate
      1      1       0.000         1.000     5.000  retired

    """
  with_tool(() => {
    expect run_command("-f top -f leaf", input: input) == CommandResult { stdout }
    expect run_command("-f top -f Top", input: input)
      == CommandResult { exit_code: 2, stderr: "deopts: the log has no compilation of Top\n" }
  })
}

test "a row whose id is just too long isn't lined up" with scenarios {
  long_id = "x".repeat(201)
  input = """
    0 compile 1 f
    1000 install 1
    2000 compile {long_id} f
    3000 compile 333 f
    4000 end

    """
  stdout = """
    History of f
      from ms  to ms  length ms  speed
        0.000  1.000      1.000  slow
        1.000  4.000      3.000  fast

      id   line  started ms  compiling ms  ended ms  fate
      1       1       0.000         1.000         -  live
      {long_id}  3  2.000  2.000  -  still compiling
      333     4       3.000         1.000         -  still compiling

    """
  with_tool(() => {
    expect run_command("--histories", input: input) == CommandResult { stdout }
  })
}
