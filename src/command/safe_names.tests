// Nothing from a log or from the command line can control the terminal.
import server/scenarios { CommandResult, run_command }
import ../main { with_tool }
import ./common { discards_of_f, reason_rows }

test "names in the log can't control the terminal" with scenarios {
  with_tool(() => {
    var input = ""
    for round in 0..3 {
      input.add(
        "0 compile {round}@ f@\n0 inline {round}@ x{round} g@\n0 assume x{round} a@\n0 invalidate a@\n"
      )
    }

    output = run_command(each("", "--histories"), input: input.replace("@", "\u{1b}")).stdout
    expect output.contains("copy of g\u{fffd}") and not output.contains("\u{1b}")
    refusal = run_command("", input: "0 install \u{1b}\n")
    expect refusal.exit_code == 1 and not refusal.stderr.contains("\u{1b}")
  })
}

test "a function that's discarded for many triggers can't control the terminal" with scenarios {
  input = discards_of_f("a b c").replace(" f\n", " f\u{1b}\n")
  with_tool(() => {
    expect run_command("", input: input).stdout.contains("3         3  f\u{fffd}\n")
  })
}

test "a trigger or a route can't control the terminal" with scenarios {
  input = "0 compile 1 f@\n0 inline 1 x g@\n0 assume x a@\n1 invalidate a@\n".replace("@", "\u{1b}")
  with_tool(() => {
    outcome = run_command(each("--culprits", "-t a\u{1b}"), input: input)
    expect outcome.stdout.contains("a\u{fffd}") and not outcome.stdout.contains("\u{1b}")
    refusal = run_command("-t b\u{1b}", input: input)
    expect refusal.exit_code == 2 and not refusal.stderr.contains("\u{1b}")
  })
}

test "a pattern can't control the terminal" with scenarios {
  with_tool(() => {
    expect reason_rows("--join '\u{1b}*' {each("", "--culprits")}", discards_of_f("\u{1b}a"))
      == ["\u{fffd}* (1 name)"]
  })
}

test "control characters are replaced in a log that has a byte-order mark" with scenarios {
  var input = "\u{feff}"
  for id in 0..3 {
    at = id * 10_000
    input.add("{at} compile {id} f\u{1b}[2J\n{at} inline {id} c{id} g\th\n")
    input.add("{at} assume c{id} A\u{7}\n{at + 1000} install {id}\n{at + 5000} invalidate A\u{7}\n")
  }

  input.add("30000 end\n")
  stdout = """
    The log covers 30.000 ms, with 3 compilations of 1 function.
    It has 3 invalidations, of which 0 discarded nothing.
    Compiling took 3.000 ms, of which 3.000 ms was wasted in 3 discards.

    Loops that never settle: 1, wasting 3.000 ms
      f\u{fffd}[2J
        broken assumption: A\u{fffd}
        made in its copy of g\u{fffd}h
        3.000 ms wasted in 3 rounds, with discards from 5.000 to 25.000 ms
        still going: the last discard is 5.000 ms before the log ends

    Discards by trigger, most waste first
      wasted ms  times  discards  functions  trigger
          3.000      3         3          1  broken assumption: A\u{fffd}

    Functions, longest slow first (# fast, . slow, + both)
      slow ms  fast ms  compiled  timeline                            function
       18.000   12.000         3  |.+###+.....+####......+###+.....|  f\u{fffd}[2J

    """
  with_tool(() => {
    expect run_command("-", input: input) == CommandResult { stdout }
  })
}

test "a table leaves a direction mark out of an id or a function's name, and it's replaced elsewhere"
    with scenarios {
  var input = ""
  for id in 0..3 {
    input.add("0 compile {id}@ f@\n0 inline {id}@ x{id} g@\n0 assume x{id} a@\n0 invalidate a@\n")
  }

  mark = each("\u{200e}", "\u{200f}", "\u{61c}")
  (options, expected) = each(
    ("", "\n  f@\n    broken assumption: a@\n    made in its copy of g@\n"),
    ("", "1  broken assumption: a@\n"),
    ("", "|  f\n"),
    ("--histories", "History of f@\n"),
    ("--histories", "\n  0      1  "),
    ("--histories", "broken assumption: a@ (in its copy of g)\n"),
    ("-t a{mark}", "Cost of broken assumption: a@\n"),
    ("-t a{mark}", "  f > g\n"),
  )
  with_tool(() => {
    expect run_command(options, input: input.replace("@", mark)).stdout
      .contains(expected.replace("@", "\u{fffd}"))
  })
}
