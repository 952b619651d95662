// The summary, which is the report that needs no option.
import server/scenarios { CommandResult, run_command }
import ../main { with_tool }
import ./common { shop_log }

const shop_report: [u8] = embed "../../examples/shop.report.txt"

test "the example's report" with scenarios {
  with_tool(() => {
    expect run_command("", input: shop_log) == CommandResult { stdout: shop_report.utf8_lossy() }
  })
}

test "--rounds sets what counts as a loop" with scenarios {
  with_tool(() => {
    expect run_command("--rounds 4", input: shop_log).stdout.contains("never settle: none\n")
    expect run_command("--rounds 1", input: shop_log).exit_code == 2
  })
}

test "--top shortens each table and list of the summary, and no total" with scenarios {
  stdout = """
    The log covers 2,000.000 ms, with 14 compilations of 4 functions.
    It has 7 invalidations, of which 1 discarded nothing.
    Compiling took 588.000 ms, of which 522.000 ms was wasted in 10 discards.

    Loops that never settle: 2, wasting 395.000 ms
      Page.render
        broken assumption: TAX_TABLE is constant
        made in its copy of Tax.rate
        273.000 ms wasted in 3 rounds, with discards from 500.000 to 1,500.000 ms
        still going: the last discard is 500.000 ms before the log ends
      and 1 more

    Loops that settled: 1, wasting 36.000 ms
      Router.match
        broken assumption: no routes are added
        36.000 ms wasted in 3 rounds, with discards from 240.000 to 350.000 ms

    Discards by trigger, most waste first
      wasted ms  times  discards  functions  trigger
        395.000      3         6          2  broken assumption: TAX_TABLE is constant
      and 2 more

    Functions, longest slow first (# fast, . slow, + both)
      slow ms  fast ms  compiled  timeline                            function
      914.000  986.000         4  | ..+####...+####...+####...+##+.|  Page.render
      and 3 more

    """
  with_tool(() => {
    expect run_command("--top 1", input: shop_log) == CommandResult { stdout }
    expect run_command("--top {each(4, Int.max_value())}", input: shop_log)
      == run_command("", input: shop_log)
  })
}
