# Two seconds of an imaginary web shop. Times are in microseconds.
0 compile 1 Money.round
1000 assume 1 Money has no subclass
4000 install 1

# Cart.total copies Money.round's compiled code, and inlines two more functions from their source.
20000 compile 2 Cart.total
21000 inline 2 1
22000 inline 2 2a Item.price
23000 inline 2a 2b Tax.rate
24000 assume 2b TAX_TABLE is constant
60000 install 2

# Page.render copies all of that in turn.
100000 compile 3 Page.render
101000 inline 3 2
190000 install 3
200000 compile 4 Router.match
201000 assume 4 no routes are added
212000 install 4

# Plugins add their routes at startup, and then stop.
240000 invalidate no routes are added
250000 compile 5 Router.match
251000 assume 5 no routes are added
262000 install 5
300000 invalidate no routes are added
310000 compile 6 Router.match
311000 assume 6 no routes are added
322000 install 6
350000 invalidate no routes are added
360000 compile 7 Router.match
361000 assume 7 no routes are added
372000 install 7

# The tax table is reloaded every half second, for ever.
500000 invalidate TAX_TABLE is constant
560000 compile 8 Cart.total
561000 inline 8 1
562000 inline 8 8a Tax.rate
563000 assume 8a TAX_TABLE is constant
600000 install 8
650000 compile 9 Page.render
651000 inline 9 8
745000 install 9
1000000 invalidate TAX_TABLE is constant
1060000 compile 10 Cart.total
1061000 inline 10 1
1062000 inline 10 10a Tax.rate
1063000 assume 10a TAX_TABLE is constant
1102000 install 10
1150000 compile 11 Page.render
1151000 inline 11 10
1238000 install 11

# A better version replaces Money.round, which isn't waste.
1300000 compile 12 Money.round
1309000 install 12
1309000 retire 1
1400000 invalidate the debugger is off
1500000 invalidate TAX_TABLE is constant
1560000 compile 13 Cart.total
1562000 inline 13 13a Tax.rate
1563000 assume 13a TAX_TABLE is constant
1601000 install 13
1650000 compile 14 Page.render
1651000 inline 14 13
1741000 install 14

# This discard has another reason, so it's no part of Page.render's loop.
1900000 discard 14 code cache is full
2000000 end
