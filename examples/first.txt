0 compile 1 price
0 assume 1 RATE is constant
2000 install 1
10000 invalidate RATE is constant
11000 compile 2 price
11000 assume 2 RATE is constant
13000 install 2
20000 invalidate RATE is constant
21000 compile 3 price
21000 assume 3 RATE is constant
23000 install 3
30000 invalidate RATE is constant
32000 end
