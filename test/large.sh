#!/bin/sh
# Runs large logs of awkward shapes through $PROGRAM. Each would take far too long if the work grew
# with the square of its size. SIZE sets how many compilations each has.
set -eu
. "$(dirname "$0")/helpers.sh"
size=${SIZE:-120000}

# Runs the log with these options. The file report gets the output, without commas, so that its
# numbers can be compared with the shell's.
run_log() {
  expect_exit 0 timeout 120 "$PROGRAM" "$@" log
  tr -d , < out > report
}

# Writes the log that an awk program prints, and runs three reports on it. The summary comes last.
try_log() {
  awk -v n="$size" "BEGIN { $1 }" > log
  run_log --histories
  run_log --culprits
  run_log
}

# Each compilation copies the one before, and the first one's assumption breaks last.
try_log '
  for (i = 1; i <= n; i++) {
    print i, "compile", i, "f" i; print i, "assume", i, "a" i
    if (i > 1) print i, "inline", i, i - 1
    print i, "install", i
  }
  for (i = n; i > n / 2; i--) print n, "invalidate", "a" i
  print n, "invalidate", "a1"
'
expect_text report "wasted in $size discards" "of which 0 discarded nothing" "never settle: none"

# All of those routes together would be far too long, so only the ones that are shown may be made.
run_log -t a1 --top 3
expect_text report "f3 > f2 > f1" "and $((size / 2 - 3)) more"

# One compilation inlines a deep nest of functions.
try_log '
  print 0, "compile", 0, "top"
  for (i = 1; i <= n; i++) { print 0, "inline", i - 1, i, "f" i; print 0, "assume", i, "a" i }
  print 1000, "install", 0
  for (i = n; i > 0; i--) print 1000, "invalidate", "a" i
'
expect_text report "1.000 ms was wasted in 1 discard." "of which $((size - 1)) discarded nothing"
run_log -t "a$size"
expect_text report "top > f1 > f2 > " " > f$((size - 1)) > f$size"

# Every level of a deep nest copies the same code, so all of those routes tie until their last steps.
try_log '
  print 0, "compile", "leaf", "leaf"; print 0, "assume", "leaf", "a"; print 0, "install", "leaf"
  print 0, "compile", 0, "top"
  for (i = 1; i <= n; i++) print 0, "inline", i - 1, i, "f" i
  for (i = 0; i <= n; i++) print 0, "inline", i, "leaf"
  print 1, "invalidate", "a"
'
expect_text report "wasted in 2 discards"
run_log -t a
expect_text report " > f$size > leaf"

# The only function that's discarded is at the end of a long chain of retired copies.
try_log '
  print 1, "compile", 1, "f1"; print 1, "assume", 1, "a"; print 1, "install", 1
  for (i = 2; i <= n; i++) {
    print i, "compile", i, "f" i; print i, "inline", i, i - 1
    print i, "install", i; print i, "retire", i - 1
  }
  print n, "invalidate", "a"
'
expect_text report "wasted in 1 discard"
run_log -t a
expect_text report "f$size > f$((size - 1)) > " " > f2 > f1"

# Many functions copy one compilation, whose route is by the last of its many copies.
try_log '
  print 0, "compile", 0, "wide"
  for (i = 1; i <= n; i++) print 0, "inline", 0, "part" i, "g" i
  print 0, "assume", "part" n, "a"; print 0, "install", 0
  for (i = 1; i < n; i++) { print 0, "compile", i, "f" i; print 0, "inline", i, 0 }
  print 0, "invalidate", "a"; print 1000, "end"
'
expect_text report "wasted in $size discards"
run_log -t a
expect_text report "slow for $size.000 ms" "f$((size - 1)) > wide > g$size"

# One function goes round one loop all the time.
try_log '
  for (i = 1; i <= n; i++) {
    t = i * 10; print t, "compile", i, "f"; print t, "assume", i, "a"
    print t + 1, "install", i; print t + 5, "invalidate", "a"
  }
'
expect_text report "wasted in $size rounds" "still going"
run_log -t a --top 1
expect_text report "and $((size - 1)) more" "still going  f"

# One function is discarded for a new reason every time.
try_log '
  for (i = 1; i <= n; i++) { print i, "compile", i, "f"; print i, "discard", i, "guard at", i }
'
expect_text report "never settle: none" "outside any loop" "$size  f"

# A great many functions are each discarded for three reasons.
try_log '
  for (i = 0; i < n; i++) { print i, "compile", i, "f" int(i / 3); print i, "discard", i, i % 3 }
'
expect_text report "3         3  f$((size / 3 - 1))"

# One function has a great many short loops.
try_log '
  for (i = 0; i < n; i++) {
    t = i * 10; print t, "compile", i, "f"; print t + 1, "install", i
    print t + 5, "discard", i, "reason" int(i / 3)
  }
'
expect_text report "never settle: $((size / 3)) "
run_log $(awk 'BEGIN { for (i = 0; i < 10000; i++) print "-t", "reason" i }')
expect_text report "Cost of stated reason: reason9999"

# All of those reasons share one row, and then ten thousand patterns share them out.
run_log --join 'reason*'
expect_text report "never settle: $((size / 3)) " "1  stated reason: reason* ($((size / 3)) names)"
run_log --culprits --join 'reason*'
expect_text report "$((size / 3))  stated reason: reason* ($((size / 3)) names)"
run_log --culprits $(awk 'BEGIN { for (i = 0; i < 10000; i++) printf "--join=*%04d\n", i }')
expect_text report "stated reason: *9999 (" "stated reason: reason999"
