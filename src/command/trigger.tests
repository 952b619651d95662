// `--trigger`.
import server/scenarios { CommandResult, run_command }
import ../main { with_tool }
import ./common { retired_log, shop_log }

test "--trigger traces the example's worst culprit" with scenarios {
  stdout = """
    Cost of broken assumption: TAX_TABLE is constant
    It left functions slow for 1,027.000 ms, and wasted 395.000 ms in 6 discards.

          at ms  line  discards  slow ms  wasted ms
        500.000    37         2  345.000    130.000
      1,000.000    46         2  340.000    135.000
      1,500.000    61         2  342.000    130.000

      slow ms  wasted ms  discards  loop         route
      724.000    273.000         3  still going  Page.render > Cart.total > Tax.rate
      303.000    122.000         3  still going  Cart.total > Tax.rate

    """
  with_tool(() => {
    expect run_command("--trigger 'TAX_TABLE is constant'", input: shop_log)
      == CommandResult { stdout }
  })
}

test "a name that's both an assumption and a stated reason gets both reports" with scenarios {
  input = """
    0 compile 1 leaf
    0 assume 1 X
    1000 install 1
    2000 compile 2 left
    2000 inline 2 1
    3000 install 2
    4000 compile 3 right
    4000 inline 3 1
    5000 install 3
    6000 compile 4 top
    6000 inline 4 4a wrap
    6000 inline 4a 3
    6000 inline 4 2
    8000 install 4
    9000 compile 5 near
    9000 inline 5 1
    9000 inline 5 5a outer
    9000 inline 5a 5b inner
    9000 assume 5b X
    12000 install 5
    13000 compile 6 other
    14000 install 6
    15000 discard 6 X
    20000 invalidate X
    30000 end

    """
  stdout = """
    Cost of broken assumption: X
    It left functions slow for 50.000 ms, and wasted 8.000 ms in 5 discards.

       at ms  line  discards  slow ms  wasted ms
      20.000    24         5   50.000      8.000

      slow ms  wasted ms  discards  loop  route
       10.000      3.000         1  -     near > outer > inner
       10.000      2.000         1  -     top > wrap > right > leaf
       10.000      1.000         1  -     leaf
       10.000      1.000         1  -     left > leaf
       10.000      1.000         1  -     right > leaf

    Cost of stated reason: X
    It left functions slow for 15.000 ms, and wasted 1.000 ms in 1 discard.

       at ms  line  discards  slow ms  wasted ms
      15.000    23         1   15.000      1.000

      slow ms  wasted ms  discards  loop  route
       15.000      1.000         1  -     other

    """
  with_tool(() => {
    expect run_command("-t X", input: input) == CommandResult { stdout }
    expect run_command("-t X -t X", input: input) == CommandResult { stdout: "{stdout}\n{stdout}" }
  })
}

test "triggers come in the order asked, and --top shortens their tables" with scenarios {
  stdout = """
    Cost of stated reason: code cache is full
    It left functions slow for 100.000 ms, and wasted 91.000 ms in 1 discard.

          at ms  line  discards  slow ms  wasted ms
      1,900.000    71         1  100.000     91.000

      slow ms  wasted ms  discards  loop  route
      100.000     91.000         1  -     Page.render

    Cost of broken assumption: no routes are added
    It left functions slow for 66.000 ms, and wasted 36.000 ms in 3 discards.

        at ms  line  discards  slow ms  wasted ms
      240.000    23         1   22.000     12.000
      300.000    27         1   22.000     12.000
      and 1 more

      slow ms  wasted ms  discards  loop     route
       66.000     36.000         3  settled  Router.match

    """
  with_tool(() => {
    expect run_command("-t 'code cache is full' -t 'no routes are added' --top 2", input: shop_log)
      == CommandResult { stdout }
  })
}

test "every name that discarded nothing is told, and there's no report" with scenarios {
  refusal = "deopts: nothing was discarded for"
  with_tool(() => {
    expect run_command("-t 'shape 1'", input: each(retired_log, ""))
      == CommandResult { exit_code: 2, stderr: "{refusal} shape 1\n" }
    expect run_command(
      "-t code -t 'code cache is full' -t 'Code cache is full' -t code",
      input: shop_log,
    ) == CommandResult { exit_code: 2, stderr: "{refusal} code\n{refusal} Code cache is full\n" }
  })
}

test "a route is that of the last discard, and of several on its line, the one started last"
    with scenarios {
  var input = ""
  for id in ["early", "middle", "late"] {
    input.add("0 compile {id} f\n0 inline {id} in_{id} {id}\n")
  }

  input.add(
    "0 assume in_late a\n0 invalidate a\n0 assume in_middle a\n0 assume in_early a\n0 invalidate a\n"
  )
  with_tool(() => {
    expect run_command("-t a", input: input).stdout.ends_with("3  -     f > middle\n")
  })
}

test "a route goes through retired code, and is that of the loop's last round" with scenarios {
  input = """
    0 compile 0 leaf
    0 inline 0 x inner
    0 assume x A
    1000 install 0
    2000 compile 1 top
    2000 inline 1 0
    3000 install 1
    4000 retire 0
    10000 invalidate A
    11000 compile 2 leaf
    11000 inline 2 y inner
    11000 assume y A
    12000 install 2
    12000 compile 3 top
    12000 inline 3 3a wrap
    12000 inline 3a 2
    14000 install 3
    15000 retire 2
    20000 invalidate A
    100000 end

    """
  stdout = """
    Cost of broken assumption: A
    It left functions slow for 84.000 ms, and wasted 3.000 ms in 2 discards.

       at ms  line  discards  slow ms  wasted ms
      10.000     9         1    4.000      1.000
      20.000    19         1   80.000      2.000

      slow ms  wasted ms  discards  loop     route
       84.000      3.000         2  stopped  top > wrap > leaf > inner

    """
  with_tool(() => {
    expect run_command("-t A --rounds 2", input: input) == CommandResult { stdout }
  })
}
