#!/bin/sh
# Runs the benchmark's trading day, and compares every address and count with those that the package
# gave before it was tuned. It's an optimized build, so this also checks the vector code.
set -e
stet build bench/day.stet -o tmp/trading_day
tmp/trading_day > tmp/trading_day.txt
diff - tmp/trading_day.txt <<END
323927 hot blocks, 2 refusals, checksum 9461338495601240128
group     accesses  colored conflicts  plain conflicts
prices   5,000,304                  0        1,949,785
orders  22,037,969         20,433,761       20,010,110
quotes     212,404            138,064          138,064
log      2,254,819          1,466,852        1,466,896
total   29,505,496         22,038,677       23,564,855
Simulated as a direct-mapped cache: one line in each set, whatever the ways.
323533 hot blocks, 804 refusals, checksum 5909438660043969920
group     accesses  colored conflicts  plain conflicts
prices   5,000,550                  0        1,328,877
orders  22,248,404         12,819,134        8,873,353
quotes     216,941            141,810          141,722
log      2,270,258          1,475,120        1,476,921
total   29,736,153         14,436,064       11,820,873
Simulated as a direct-mapped cache: one line in each set, whatever the ways.
END
