// Nothing from a log or from the command line can control the terminal.
import server/scenarios { run_command }
import ../main { with_tool }
import ./common { discards_of_f, reason_rows }

test "names in the log can't control the terminal" with scenarios {
  with_tool(() => {
    var input = ""
    for round in 0..3 {
      input.add(
        "0 compile {round}@ f@\n0 inline {round}@ x{round} g@\n0 assume x{round} a@\n0 invalidate a@\n"
      )
    }

    output = run_command(each("", "--histories"), input: input.replace("@", "\u{1b}")).stdout
    expect output.contains("copy of g\u{fffd}") and not output.contains("\u{1b}")
    refusal = run_command("", input: "0 install \u{1b}\n")
    expect refusal.exit_code == 1 and not refusal.stderr.contains("\u{1b}")
  })
}

test "a function that's discarded for many triggers can't control the terminal" with scenarios {
  input = discards_of_f("a b c").replace(" f\n", " f\u{1b}\n")
  with_tool(() => {
    expect run_command("", input: input).stdout.contains("3         3  f\u{fffd}\n")
  })
}

test "a trigger or a route can't control the terminal" with scenarios {
  input = "0 compile 1 f@\n0 inline 1 x g@\n0 assume x a@\n1 invalidate a@\n".replace("@", "\u{1b}")
  with_tool(() => {
    outcome = run_command(each("--culprits", "-t a\u{1b}"), input: input)
    expect outcome.stdout.contains("a\u{fffd}") and not outcome.stdout.contains("\u{1b}")
    refusal = run_command("-t b\u{1b}", input: input)
    expect refusal.exit_code == 2 and not refusal.stderr.contains("\u{1b}")
  })
}

test "a pattern can't control the terminal" with scenarios {
  with_tool(() => {
    expect reason_rows("--join '\u{1b}*' {each("", "--culprits")}", discards_of_f("\u{1b}a"))
      == ["\u{fffd}* (1 name)"]
  })
}
