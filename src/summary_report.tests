import ./helpers { replayed }
import ./history { histories }

fn last_timeline(text: Str) -> Text {
  run = replayed(text)
  timeline(run, histories(run).last() else panic("the log has a function"))
}

test "a timeline is blank until the first compilation, and marks mixed cells" {
  expect last_timeline("100 invalidate a; 140 compile 1 f; 185 install 1; 400 retire 1; 420 end")
    == "|    ....+#####################..|"
}

test "a timeline fits the shortest and the longest run" {
  expect last_timeline("5 compile 1 f") == "|{" ".repeat(32)}|"
  expect last_timeline("0 compile 1 f; 1 install 1; 2 end") == "|{".".repeat(16)}{"#".repeat(16)}|"
  expect last_timeline("0 compile 1 f; 1 install 1; 9223372036854775807 end")
    == "|+{"#".repeat(31)}|"
}

fn summary(text: Str) -> Text {
  run = replayed(text)
  render(Analysis.of(run, 3))
}

test "the summary adds up the waste, and puts the worst first" {
  expect summary("""
    0 compile 1 f; 0 assume 1 a; 100 install 1; 100 compile 2 g; 100 inline 2 1; 300 install 2
    300 compile 3 g; 800 install 3; 1000 invalidate a; 1000 invalidate b; 1600 discard 3 full
    1600 compile 4 f; 1650 install 4; 3200 end
    """)
    == """
      The log covers 3.200 ms, with 4 compilations of 2 functions.
      It has 2 invalidations, of which 1 discarded nothing.
      Compiling took 0.850 ms, of which 0.800 ms was wasted in 3 discards.

      Loops that never settle: none

      Discards by trigger, most waste first
        wasted ms  times  discards  functions  trigger
            0.500      1         1          1  stated reason: full
            0.300      1         2          2  broken assumption: a

      Functions, longest slow first (# fast, . slow, + both)
        slow ms  fast ms  compiled  timeline                            function
          1.800    1.300         2  | ..#############................|  g
          0.750    2.450         2  |.#########......+###############|  f

      """
}

test "a loop that left its function slow is reported as never settling" {
  rounds =
    "0 compile 1 f; 1 discard 1 x; 1 compile 2 f; 2 discard 2 x; 2 compile 3 f; 3 discard 3 x"
  expect summary("{rounds}; 1003 end").contains("""
    Loops that never settle: 1, wasting 0.003 ms
      f
        stated reason: x
        0.003 ms wasted in 3 rounds, with discards from 0.001 to 0.003 ms
        stopped, but in the 1.000 ms since, the function never stayed fast for over 0.002 ms
    """)
}

test "a function that recovered too late to settle isn't said never to have stayed fast" {
  rounds =
    "0 compile 1 f; 10 discard 1 x; 10 compile 2 f; 20 discard 2 x; 20 compile 3 f; 30 discard 3 x"
  expect summary("{rounds}; 30 compile 4 f; 32 install 4; 51 end").contains(
    "stopped, but in the 0.021 ms since, the function never stayed fast for over 0.020 ms\n"
  )
}
