// `--join`.
import random
import server/scenarios { CommandResult, run_command }
import ../main { with_tool }
import ../model { Model }
import ./common { alike_reasons, discards_of_f, reason_rows, unaligned_lines }

const classes_log = """
  0 compile 1 draw
  0 assume 1 class Circle has no subclass
  10000 install 1
  10000 compile 2 parse
  10000 assume 2 class Token has no subclass
  18000 install 2
  20000 compile 3 price
  20000 assume 3 CONFIG is constant
  45000 install 3
  100000 invalidate class Circle has no subclass
  110000 compile 4 draw
  110000 assume 4 class Square has no subclass
  122000 install 4
  200000 invalidate class Token has no subclass
  205000 compile 5 parse
  214000 install 5
  300000 invalidate class Square has no subclass
  310000 compile 6 draw
  321000 install 6
  400000 invalidate CONFIG is constant
  410000 compile 7 price
  440000 install 7
  1000000 end

  """

test "--join gives a family of triggers one row in the summary" with scenarios {
  stdout = """
    The log covers 1,000.000 ms, with 7 compilations of 3 functions.
    It has 4 invalidations, of which 0 discarded nothing.
    Compiling took 105.000 ms, of which 55.000 ms was wasted in 4 discards.

    Loops that never settle: none

    Discards by trigger, most waste first
      wasted ms  times  discards  functions  trigger
         30.000      3         3          2  broken assumption: class * has no subclass (3 names)
         25.000      1         1          1  broken assumption: CONFIG is constant

    Functions, longest slow first (# fast, . slow, + both)
      slow ms  fast ms  compiled  timeline                            function
       65.000  915.000         2  |.+##########+.+#################|  price
       53.000  947.000         3  |+##+#####++#####################|  draw
       22.000  968.000         2  |+#####+#########################|  parse

    """
  with_tool(() => {
    expect run_command("--join 'class * has no subclass'", input: classes_log)
      == CommandResult { stdout }
  })
}

test "a loop keeps its own trigger's name when that's joined" with scenarios {
  input = """
    0 compile 1 f
    10000 install 1
    100000 discard 1 guard failed at 0x7f10
    100000 compile 2 f
    110000 install 2
    120000 compile 3 g
    125000 install 3
    200000 discard 2 guard failed at 0x7f10
    200000 compile 4 f
    210000 install 4
    250000 discard 3 guard failed at 0x9c44
    300000 discard 4 guard failed at 0x7f10
    320000 end

    """
  stdout = """
    The log covers 320.000 ms, with 4 compilations of 2 functions.
    It has 0 invalidations, of which 0 discarded nothing.
    Compiling took 35.000 ms, of which 35.000 ms was wasted in 4 discards.

    Loops that never settle: 1, wasting 30.000 ms
      f
        stated reason: guard failed at 0x7f10
        30.000 ms wasted in 3 rounds, with discards from 100.000 to 300.000 ms
        still going: the last discard is 20.000 ms before the log ends

    Discards by trigger, most waste first
      wasted ms  times  discards  functions  trigger
         35.000      4         4          2  stated reason: guard failed at * (2 names)

    Functions, longest slow first (# fast, . slow, + both)
      slow ms  fast ms  compiled  timeline                            function
       75.000  125.000         1  |            +############.......|  g
       50.000  270.000         3  |.#########.#########.#########..|  f

    """
  with_tool(() => {
    expect run_command("--join 'guard failed at *'", input: input) == CommandResult { stdout }
  })
}

test "a pattern with no *, or with several, is refused" with scenarios {
  options = each("class", "''", "'**'", "'class * has *'", "'a*' --join b", "")
  with_tool(() => {
    outcome = run_command("--join {options}", input: classes_log)
    expect outcome.exit_code == 2 and outcome.stdout == "" and outcome.stderr.contains("--join")
  })
}

test "--join can't be used with a report that has no table of triggers" with scenarios {
  options = each("-t 'CONFIG is constant'", "-f draw", "--histories")
    + each("", " --culprits", " --top 1", " -f parse")
  with_tool(() => {
    outcome = run_command("--join 'class * has no subclass' {options}", input: classes_log)
    expect outcome.exit_code == 2 and outcome.stdout == "" and outcome.stderr.contains("--join")
  })
}

test "a joined culprit is ranked by its own figures" with scenarios {
  stdout = """
    Functions were slow for 140.000 ms in all.
    Of that, 43.000 ms was warm-up, 0.000 ms followed retirements and 97.000 ms followed discards.

    Culprits, most slow time first
      slow ms  wasted ms  times  functions  unsettled  trigger
       57.000     30.000      3          2          0  broken assumption: class * has no subclass (3 names)
       40.000     25.000      1          1          0  broken assumption: CONFIG is constant

    """
  with_tool(() => {
    expect run_command("--culprits --join 'class * has no subclass'", input: classes_log)
      == CommandResult { stdout }
  })
}

test "assumptions share one row and stated reasons another, and a pattern may have none"
    with scenarios {
  input = """
    0 compile 1 f
    5000 install 1
    10000 compile 2 g
    14000 install 2
    20000 compile 3 h
    20000 assume 3 guard page is mapped
    23000 install 3
    100000 discard 1 guard failed at 0x7f10
    110000 discard 2 guard failed at 0x9c44
    150000 invalidate guard page is mapped
    200000 end

    """
  stdout = """
    Functions were slow for 252.000 ms in all.
    Of that, 12.000 ms was warm-up, 0.000 ms followed retirements and 240.000 ms followed discards.

    Culprits, most slow time first
      slow ms  wasted ms  times  functions  unsettled  trigger
      190.000      9.000      2          2          0  stated reason: guard * (2 names)
       50.000      3.000      1          1          0  broken assumption: guard * (1 name)

    """
  with_tool(() => {
    expect run_command("--culprits --join 'guard *' --join 'cache *'", input: input)
      == CommandResult { stdout }
  })
}

test "a name goes with its first pattern, and a joined row counts once for --top" with scenarios {
  stdout = """
    Functions were slow for 140.000 ms in all.
    Of that, 43.000 ms was warm-up, 0.000 ms followed retirements and 97.000 ms followed discards.

    Culprits, most slow time first
      slow ms  wasted ms  times  functions  unsettled  trigger
       40.000     25.000      1          1          0  broken assumption: CONFIG is constant
       36.000     18.000      2          2          0  broken assumption: class * has no subclass (2 names)
      and 1 more

    """
  with_tool(() => {
    expect run_command(
      "--culprits --join 'class S*' --join 'class * has no subclass' --top 2",
      input: classes_log,
    ) == CommandResult { stdout }
  })
}

test "only whole names are joined, with case" with scenarios {
  input = """
    0 compile 1 f
    1000 install 1
    1000 compile 2 g
    3000 install 2
    3000 compile 3 h
    6000 install 3
    6000 compile 4 k
    10000 install 4
    10000 compile 5 m
    15000 install 5
    20000 discard 1 abba
    20000 discard 2 ab and ba
    20000 discard 3 aba
    20000 discard 4 Abba
    20000 discard 5 abbas
    30000 end

    """
  stdout = """
    Functions were slow for 65.000 ms in all.
    Of that, 15.000 ms was warm-up, 0.000 ms followed retirements and 50.000 ms followed discards.

    Culprits, most slow time first
      slow ms  wasted ms  times  functions  unsettled  trigger
       20.000      3.000      2          2          0  stated reason: ab*ba (2 names)
       10.000      5.000      1          1          0  stated reason: abbas
       10.000      4.000      1          1          0  stated reason: Abba
       10.000      3.000      1          1          0  stated reason: aba

    """
  with_tool(() => {
    expect run_command("--culprits --join 'ab*ba'", input: input) == CommandResult { stdout }
  })
}

test "joining neither makes a loop nor merges two" with scenarios {
  with_tool(() => {
    apart = discards_of_f("x1 x2 x3")
    expect run_command("--join 'x*'", input: apart).stdout.contains("never settle: none\n")
    expect run_command("--join 'x*' --culprits", input: apart).stdout
      .ends_with("  2.000      3.000      3          1          0  stated reason: x* (3 names)\n")

    two_loops = discards_of_f("x1 x2 x1 x2 x1 x2")
    expect run_command("--join 'x*'", input: two_loops).stdout.contains("never settle: 2,")
    expect run_command("--join 'x*' --culprits", input: two_loops).stdout
      .ends_with("  5.000      6.000      6          1          2  stated reason: x* (2 names)\n")
  })
}

test "a joined row counts the unsettled loops of all its names" with scenarios {
  input = """
    0 compile 0 f
    1000 install 0
    5000 discard 0 r0
    10000 compile 1 f
    11000 install 1
    15000 discard 1 r1
    20000 compile 2 f
    21000 install 2
    25000 discard 2 r0
    30000 compile 3 f
    31000 install 3
    35000 discard 3 r1
    40000 compile 4 f
    41000 install 4
    45000 discard 4 r0
    50000 compile 5 f
    51000 install 5
    55000 discard 5 r1

    """
  stdout = """
    Functions were slow for 31.000 ms in all.
    Of that, 1.000 ms was warm-up, 0.000 ms followed retirements and 30.000 ms followed discards.
    The log has no end line, so a loop may have settled after its last event.

    Culprits, most slow time first
      slow ms  wasted ms  times  functions  unsettled  trigger
       30.000      6.000      6          1          2  stated reason: r* (2 names)

    """
  with_tool(() => {
    expect run_command("--culprits --join 'r*'", input: input) == CommandResult { stdout }
  })
}

test "a joined row that ties goes by the earliest compilation of any of its names" with scenarios {
  input =
    "0 compile 1 f\n0 compile 2 g\n0 compile 3 h\n0 compile 4 i\n0 compile 5 j\n0 compile 6 k\n"
      + "5 discard 6 c\n5 discard 5 b1\n5 discard 4 a\n5 discard 3 c\n5 discard 2 b2\n5 discard 1 a\n"
  with_tool(() => {
    expect reason_rows("--join 'b*' {each("", "--culprits")}", input) == ["a", "b* (2 names)", "c"]
  })
}

test "a trigger that's spelled like a joined row stays apart from it" with scenarios {
  input = "0 compile 1 f\n0 compile 2 g\n5 discard 1 *x (1 name)\n5 discard 2 x\n"
  with_tool(() => {
    expect reason_rows("--join '*x' --join '*x' {each("", "--culprits")}", input)
      == ["*x (1 name)", "*x (1 name)"]
  })
}

test "joining takes away only the rows that match, and changes no other line" (seed: u64)
    with scenarios {
  var rng = random.new(seed)
  input = Model.random(edit rng, alike_reasons).text(250)
  options = each("--rounds 2", "--rounds 2 --culprits")
  with_tool(() => {
    plain = unaligned_lines(run_command(options, input: input).stdout)
    joined = unaligned_lines(run_command("{options} --join 'abb*'", input: input).stdout)
    expect joined.filter(line => not line.contains(": abb* ("))
      == plain.filter(line => not (line.contains(": abb") and line[0].is_digit()))
  })
}
