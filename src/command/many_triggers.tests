// The summary's table of functions that are discarded for many triggers, outside any loop.
import random
import server/scenarios { CommandResult, run_command }
import ../main { with_tool }
import ./common { discards_of_f, unaligned_lines }

test "a function that's discarded for a new reason each time is singled out" with scenarios {
  input = """
    0 compile f0 f
    2000 install f0
    5000 discard f0 guard failed at 0x10
    10000 compile f1 f
    12000 install f1
    15000 discard f1 guard failed at 0x20
    20000 compile f2 f
    22000 install f2
    25000 discard f2 guard failed at 0x30
    30000 compile f3 f
    32000 install f3
    35000 discard f3 guard failed at 0x40
    40000 end

    """
  stdout = """
    The log covers 40.000 ms, with 4 compilations of 1 function.
    It has 0 invalidations, of which 0 discarded nothing.
    Compiling took 8.000 ms, of which 8.000 ms was wasted in 4 discards.

    Loops that never settle: none

    Discarded for many triggers, outside any loop
      wasted ms  discards  triggers  function
          8.000         4         4  f

    Discards by trigger, most waste first
      wasted ms  times  discards  functions  trigger
          8.000      4         4          1  stated reason: guard failed at * (4 names)

    Functions, longest slow first (# fast, . slow, + both)
      slow ms  fast ms  compiled  timeline                            function
       28.000   12.000         4  |.+##.....+##.....+##.....+##....|  f

    """
  with_tool(() => {
    expect run_command("--join 'guard failed at *'", input: input) == CommandResult { stdout }
  })
}

test "only discards outside any loop count toward many triggers" with scenarios {
  var input = "", at = 0
  for (function, compile_time, reasons) in [
    ("f", 1000, "a a a b c d d"),
    ("g", 2000, "b c e"),
    ("h", 3000, "a a a b c"),
    ("k", 2000, "b c d"),
  ] {
    for index, reason in reasons.words().list() {
      id = "{function}{index}"
      input.add("{at} compile {id} {function}\n{at + compile_time} install {id}\n")
      input.add("{at + 5000} discard {id} {reason}\n")
      at += 10_000
    }
  }

  stdout = """
    The log covers 180.000 ms, with 18 compilations of 4 functions.
    It has 0 invalidations, of which 0 discarded nothing.
    Compiling took 34.000 ms, of which 34.000 ms was wasted in 18 discards.

    Loops that never settle: 2, wasting 12.000 ms
      h
        stated reason: a
        9.000 ms wasted in 3 rounds, with discards from 105.000 to 125.000 ms
        stopped, but in the 55.000 ms since, the function never stayed fast for over 20.000 ms
      f
        stated reason: a
        3.000 ms wasted in 3 rounds, with discards from 5.000 to 25.000 ms
        stopped, but in the 155.000 ms since, the function never stayed fast for over 20.000 ms

    Discarded for many triggers, outside any loop
      wasted ms  discards  triggers  function
          6.000         3         3  g
          6.000         3         3  k
      and 1 more

    Discards by trigger, most waste first
      wasted ms  times  discards  functions  trigger
         12.000      6         6          2  stated reason: a
          8.000      4         4          4  stated reason: b
      and 3 more

    Functions, longest slow first (# fast, . slow, + both)
      slow ms  fast ms  compiled  timeline                            function
      152.000   28.000         7  |++++++++.+++....................|  f
      101.000    9.000         3  |            +++++...............|  g
      and 2 more

    """
  with_tool(() => {
    expect run_command("--top 2", input: "{input}{at} end\n") == CommandResult { stdout }
  })
}

// Five rounds always have three with one reason, or three reasons.
test "a function that's discarded again and again is singled out, whatever the reasons" (seed: u64)
    with scenarios {
  var rng = random.new(seed)
  kinds = 1 + rng.below(20)
  reasons = List.filled_by(5 + rng.below(20), _ => "r{rng.below(kinds)}")
  with_tool(() => {
    lines = unaligned_lines(run_command("", input: discards_of_f(reasons.join(" "))).stdout)
    before_triggers = lines.split_where(line => line.starts_with("Discards by trigger"))[0]
    expect before_triggers.any(line => line == "f" or line.ends_with(" f"))

    // Each discard wasted 1 ms, and none is told twice.
    wastes = before_triggers.filter_map(line => line.cut('.').0.to_int())
    expect 3 <= wastes.sum() <= reasons.size
  })
}
