// The summary, which is the report that needs no option.
import server/scenarios { CommandResult, run_command }
import ../main { with_tool }
import ./common { shop_log }

const shop_report: [u8] = embed "../../examples/shop.report.txt"

test "the example's report" with scenarios {
  with_tool(() => {
    expect run_command("", input: shop_log) == CommandResult { stdout: shop_report.utf8_lossy() }
  })
}

test "--rounds sets what counts as a loop" with scenarios {
  with_tool(() => {
    expect run_command("--rounds 4", input: shop_log).stdout.contains("never settle: none\n")
    expect run_command("--rounds 1", input: shop_log).exit_code == 2
  })
}

test "a loop settles one microsecond past twice its pace, and side-by-side versions make none"
    with scenarios {
  input = """
    0 compile f1 f
    0 compile g1 g
    0 compile h1 h
    0 compile h2 h
    1000 install f1
    2000 install g1
    3000 install h1
    3000 install h2
    10000 discard f1 wrong map
    10000 discard g1 wrong map
    10000 discard h1 wrong map
    11000 discard h2 wrong map
    12000 compile f2 f
    12000 compile g2 g
    13000 install f2
    14000 install g2
    20000 discard f2 wrong map
    20000 discard g2 wrong map
    21000 compile f3 f
    21000 compile g3 g
    29999 install f3
    30000 install g3
    50000 end

    """
  stdout = """
    The log covers 50.000 ms, with 8 compilations of 3 functions.
    It has 0 invalidations, of which 0 discarded nothing.
    Compiling took 29.999 ms, of which 12.000 ms was wasted in 6 discards.

    Loops that never settle: 1, wasting 4.000 ms
      g
        stated reason: wrong map
        4.000 ms wasted in 2 rounds, with discards from 10.000 to 20.000 ms
        stopped, but in the 30.000 ms since, the function never stayed fast for over 20.000 ms

    Loops that settled: 1, wasting 2.000 ms
      f
        stated reason: wrong map
        2.000 ms wasted in 2 rounds, with discards from 10.000 to 20.000 ms

    Discards by trigger, most waste first
      wasted ms  times  discards  functions  trigger
         12.000      6         6          3  stated reason: wrong map

    Functions, longest slow first (# fast, . slow, + both)
      slow ms  fast ms  compiled  timeline                            function
       42.000    8.000         2  |.+#####+........................|  h
       16.000   34.000         3  |.+####+.+###+......+############|  g
       13.999   36.001         3  |+#####+.+###+......+############|  f

    """
  with_tool(() => {
    expect run_command("--rounds 2", input: input) == CommandResult { stdout }
  })
}

test "--top shortens each table and list of the summary, and no total" with scenarios {
  stdout = """
    The log covers 2,000.000 ms, with 14 compilations of 4 functions.
    It has 7 invalidations, of which 1 discarded nothing.
    Compiling took 588.000 ms, of which 522.000 ms was wasted in 10 discards.

    Loops that never settle: 2, wasting 395.000 ms
      Page.render
        broken assumption: TAX_TABLE is constant
        made in its copy of Tax.rate
        273.000 ms wasted in 3 rounds, with discards from 500.000 to 1,500.000 ms
        still going: the last discard is 500.000 ms before the log ends
      and 1 more

    Loops that settled: 1, wasting 36.000 ms
      Router.match
        broken assumption: no routes are added
        36.000 ms wasted in 3 rounds, with discards from 240.000 to 350.000 ms

    Discards by trigger, most waste first
      wasted ms  times  discards  functions  trigger
        395.000      3         6          2  broken assumption: TAX_TABLE is constant
      and 2 more

    Functions, longest slow first (# fast, . slow, + both)
      slow ms  fast ms  compiled  timeline                            function
      914.000  986.000         4  | ..+####...+####...+####...+##+.|  Page.render
      and 3 more

    """
  with_tool(() => {
    expect run_command("--top 1", input: shop_log) == CommandResult { stdout }
    expect run_command("--top {each(4, Int.max_value())}", input: shop_log)
      == run_command("", input: shop_log)
  })
}
