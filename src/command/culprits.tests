// `--culprits`, and how slow time is charged.
import random
import server/scenarios { CommandResult, run_command }
import ../main { with_tool }
import ../model { Model }
import ./common { cut_warning, retired_log, shop_log }

test "--culprits ranks the example's triggers by their slow time" with scenarios {
  stdout = """
    Functions were slow for 1,339.000 ms in all.
    Of that, 146.000 ms was warm-up, 0.000 ms followed retirements and 1,193.000 ms followed discards.

    Culprits, most slow time first
        slow ms  wasted ms  times  functions  unsettled  trigger
      1,027.000    395.000      3          2          2  broken assumption: TAX_TABLE is constant
        100.000     91.000      1          1          0  stated reason: code cache is full
         66.000     36.000      3          1          0  broken assumption: no routes are added

    """
  with_tool(() => {
    expect run_command("--culprits", input: shop_log) == CommandResult { stdout }
  })
}

test "a culprit is charged only until the function's next ending" with scenarios {
  input = """
    0 compile 1 parse
    0 assume 1 shape A
    50000 install 1
    60000 compile 2 parse
    70000 install 2
    100000 invalidate shape A
    200000 retire 2
    210000 compile 3 parse
    230000 discard 3 out of memory
    240000 discard 2 too late
    250000 compile 4 parse
    260000 install 4
    300000 compile 5 hash
    301000 install 5
    301000 discard 5 bad guard
    1000000 end

    """
  stdout = """
    Functions were slow for 810.000 ms in all.
    Of that, 51.000 ms was warm-up, 30.000 ms followed retirements and 729.000 ms followed discards.

    Culprits, most slow time first
      slow ms  wasted ms  times  functions  unsettled  trigger
      699.000      1.000      1          1          0  stated reason: bad guard
       30.000     20.000      1          1          0  stated reason: out of memory
        0.000     50.000      1          1          0  broken assumption: shape A

    """
  with_tool(() => {
    expect run_command("--culprits", input: input) == CommandResult { stdout }
  })
}

test "a log with no discards has no culprits" with scenarios {
  stdout = """
    Functions were slow for 6.000 ms in all.
    Of that, 5.000 ms was warm-up, 1.000 ms followed retirements and 0.000 ms followed discards.

    Culprits: none

    """
  with_tool(() => {
    expect run_command("--culprits", input: "{retired_log}20000 inval")
      == CommandResult { stdout, stderr: cut_warning(6) }
    expect run_command("--culprits", input: "0 invalidate a\n")
      == CommandResult { stdout: "The log has no compilations.\n" }
  })
}

test "culprits that tie go by their waste, and then by their earliest compilation" with scenarios {
  input = "0 compile 1 f\n1 compile 2 g\n1 compile 3 h\n1 compile 4 i\n2 install 1\n3 install 2\n"
    + "4 install 3\n4 discard 2 second\n4 discard 1 first\n4 discard 3 wasteful\n9 end\n"
  with_tool(() => {
    rows = run_command("--culprits", input: input).stdout
      .lines()[5..]
      .map(row => copy row.cut_last(' ').1 else "")
    expect rows == ["wasteful", "first", "second"]
  })
}

test "a canceled recompilation doesn't clear the culprit" with scenarios {
  input = """
    0 compile 1 f
    0 assume 1 A
    1000 install 1
    2000 invalidate A
    3000 compile 2 f
    4000 retire 2
    60000000 end

    """
  stdout = """
    Functions were slow for 59,999.000 ms in all.
    Of that, 1.000 ms was warm-up, 0.000 ms followed retirements and 59,998.000 ms followed discards.

    Culprits, most slow time first
         slow ms  wasted ms  times  functions  unsettled  trigger
      59,998.000      1.000      1          1          0  broken assumption: A

    """
  with_tool(() => {
    expect run_command("--culprits", input: input) == CommandResult { stdout }
  })
}

test "a retirement is charged only after an install, but a discard always is" with scenarios {
  input = """
    0 compile 1 f
    0 compile 2 g
    0 compile 3 h
    1000 retire 1
    1000 install 1
    2000 install 2
    2000 retire 2
    3000 install 3
    10000 discard 3 wrong map
    11000 compile 4 h
    15000 discard 4 too large
    20000 compile 5 h
    21000 retire 5
    100000 end

    """
  stdout = """
    Functions were slow for 293.000 ms in all.
    Of that, 105.000 ms was warm-up, 98.000 ms followed retirements and 90.000 ms followed discards.

    Culprits, most slow time first
      slow ms  wasted ms  times  functions  unsettled  trigger
       85.000      4.000      1          1          0  stated reason: too large
        5.000      3.000      1          1          0  stated reason: wrong map

    """
  with_tool(() => {
    expect run_command("--culprits", input: input) == CommandResult { stdout }
  })
}

// After some lines, starts and cancels one more compilation of a function that's already begun.
fn with_canceled_compilations(model: Model, edit rng: random.Rng) -> Text {
  var input = ""
  for index, line in model.lines {
    if line.fault is not none { continue }

    input.add("{line.at} {line.event}\n")
    begun = model.versions.filter(each => each.start_line <= index + 1)
    version = rng.choice(begun) else continue
    if line.event == "end" or rng.below(4) > 0 { continue }

    input.add("{line.at} compile x{index} {version.function}\n{line.at} retire x{index}\n")
    if rng.below(2) == 0 { input.add("{line.at} install x{index}\n") }
  }

  input
}

test "retiring code that was never installed moves no charge" (seed: u64) with scenarios {
  var rng = random.new(seed)
  model = Model.random(edit rng)
  input = with_canceled_compilations(model, edit rng)
  with_tool(() => {
    expect run_command("--culprits", input: input)
      == run_command("--culprits", input: model.text(1))
  })
}
