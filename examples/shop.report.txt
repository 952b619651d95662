The log covers 2,000.000 ms, with 14 compilations of 4 functions.
It has 7 invalidations, of which 1 discarded nothing.
Compiling took 588.000 ms, of which 522.000 ms was wasted in 10 discards.

Loops that never settle: 2, wasting 395.000 ms
  Page.render
    broken assumption: TAX_TABLE is constant
    made in its copy of Tax.rate
    273.000 ms wasted in 3 rounds, with discards from 500.000 to 1,500.000 ms
    still going: the last discard is 500.000 ms before the log ends
  Cart.total
    broken assumption: TAX_TABLE is constant
    made in its copy of Tax.rate
    122.000 ms wasted in 3 rounds, with discards from 500.000 to 1,500.000 ms
    still going: the last discard is 500.000 ms before the log ends

Loops that settled: 1, wasting 36.000 ms
  Router.match
    broken assumption: no routes are added
    36.000 ms wasted in 3 rounds, with discards from 240.000 to 350.000 ms

Discards by trigger, most waste first
  wasted ms  times  discards  functions  trigger
    395.000      3         6          2  broken assumption: TAX_TABLE is constant
     91.000      1         1          1  stated reason: code cache is full
     36.000      3         3          1  broken assumption: no routes are added

Functions, longest slow first (# fast, . slow, + both)
  slow ms    fast ms  compiled  timeline                            function
  914.000    986.000         4  | ..+####...+####...+####...+##+.|  Page.render
  343.000  1,637.000         4  |+#######.+######.+######.+######|  Cart.total
   78.000  1,722.000         4  |   +++##########################|  Router.match
    4.000  1,996.000         2  |+###############################|  Money.round
