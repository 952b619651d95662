#!/bin/sh
# Runs large logs of awkward shapes through $PROGRAM. Each would take far too long if the work grew
# with the square of its size. SIZE sets how many compilations each has.
set -e
size=${SIZE:-120000}

# Looks for each argument in the last report.
expect_text() {
  tr -d , < report > plain
  for text in "$@"; do
    grep -qF -- "$text" plain || { echo "expected '$text' in:"; head -20 report | cut -c -200; exit 1; }
  done
}

# Runs the log that an awk program prints, and looks for each further argument in the report.
check() {
  awk -v n="$size" "BEGIN { $1 }" > log
  shift
  timeout 120 "$PROGRAM" log > report
  timeout 120 "$PROGRAM" --histories log > histories
  timeout 120 "$PROGRAM" --culprits log > culprits
  expect_text "$@"
}

# Runs the last log again, with these options.
rerun() { timeout 120 "$PROGRAM" "$@" log > report; }

# Each compilation copies the one before, and the first one's assumption breaks last.
check '
  for (i = 1; i <= n; i++) {
    print i, "compile", i, "f" i; print i, "assume", i, "a" i
    if (i > 1) print i, "inline", i, i - 1
    print i, "install", i
  }
  for (i = n; i > n / 2; i--) print n, "invalidate", "a" i
  print n, "invalidate", "a1"
' "wasted in $size discards" "of which 0 discarded nothing" "never settle: none"

# All of those routes together would be far too long, so only the ones that are shown may be made.
rerun -t a1 --top 3
expect_text "f3 > f2 > f1" "and $((size / 2 - 3)) more"

# One compilation inlines a deep nest of functions.
check '
  print 0, "compile", 0, "top"
  for (i = 1; i <= n; i++) { print 0, "inline", i - 1, i, "f" i; print 0, "assume", i, "a" i }
  print 1000, "install", 0
  for (i = n; i > 0; i--) print 1000, "invalidate", "a" i
' "1.000 ms was wasted in 1 discard." "of which $((size - 1)) discarded nothing"
rerun -t "a$size"
expect_text "top > f1 > f2 > " " > f$((size - 1)) > f$size"

# Every level of a deep nest copies the same code, so all of those routes tie until their last steps.
check '
  print 0, "compile", "leaf", "leaf"; print 0, "assume", "leaf", "a"; print 0, "install", "leaf"
  print 0, "compile", 0, "top"
  for (i = 1; i <= n; i++) print 0, "inline", i - 1, i, "f" i
  for (i = 0; i <= n; i++) print 0, "inline", i, "leaf"
  print 1, "invalidate", "a"
' "wasted in 2 discards"
rerun -t a
expect_text " > f$size > leaf"

# The only function that's discarded is at the end of a long chain of retired copies.
check '
  print 1, "compile", 1, "f1"; print 1, "assume", 1, "a"; print 1, "install", 1
  for (i = 2; i <= n; i++) {
    print i, "compile", i, "f" i; print i, "inline", i, i - 1
    print i, "install", i; print i, "retire", i - 1
  }
  print n, "invalidate", "a"
' "wasted in 1 discard"
rerun -t a
expect_text "f$size > f$((size - 1)) > " " > f2 > f1"

# Many functions copy one compilation, whose route is by the last of its many copies.
check '
  print 0, "compile", 0, "wide"
  for (i = 1; i <= n; i++) print 0, "inline", 0, "part" i, "g" i
  print 0, "assume", "part" n, "a"; print 0, "install", 0
  for (i = 1; i < n; i++) { print 0, "compile", i, "f" i; print 0, "inline", i, 0 }
  print 0, "invalidate", "a"; print 1000, "end"
' "wasted in $size discards"
rerun -t a
expect_text "slow for $size.000 ms" "f$((size - 1)) > wide > g$size"

# One function goes round one loop all the time.
check '
  for (i = 1; i <= n; i++) {
    t = i * 10; print t, "compile", i, "f"; print t, "assume", i, "a"
    print t + 1, "install", i; print t + 5, "invalidate", "a"
  }
' "wasted in $size rounds" "still going"
rerun -t a --top 1
expect_text "and $((size - 1)) more" "still going  f"

# One function is discarded for a new reason every time.
check '
  for (i = 1; i <= n; i++) { print i, "compile", i, "f"; print i, "discard", i, "guard at", i }
' "never settle: none" "outside any loop" "$size  f"

# A great many functions are each discarded for three reasons.
check '
  for (i = 0; i < n; i++) { print i, "compile", i, "f" int(i / 3); print i, "discard", i, i % 3 }
' "3         3  f$((size / 3 - 1))"

# One function has a great many short loops.
check '
  for (i = 0; i < n; i++) {
    t = i * 10; print t, "compile", i, "f"; print t + 1, "install", i
    print t + 5, "discard", i, "reason" int(i / 3)
  }
' "never settle: $((size / 3)) "
rerun $(awk 'BEGIN { for (i = 0; i < 10000; i++) print "-t", "reason" i }')
expect_text "Cost of stated reason: reason9999"

# All of those reasons share one row, and then ten thousand patterns share them out.
rerun --join 'reason*'
expect_text "never settle: $((size / 3)) " "1  stated reason: reason* ($((size / 3)) names)"
rerun --culprits --join 'reason*'
expect_text "$((size / 3))  stated reason: reason* ($((size / 3)) names)"
rerun --culprits $(awk 'BEGIN { for (i = 0; i < 10000; i++) printf "--join=*%04d\n", i }')
expect_text "stated reason: *9999 (" "stated reason: reason999"

# Every compilation depends on two names of 4 MB, so copying or hashing them for each would take far
# too long. The histories are left out, since they print those names in every row.
awk -v n="$size" 'BEGIN {
  for (name = "x"; length(name) < 4000000; ) name = name name
  print 0, "compile", 0, "f"; print 0, "inline", 0, "part", name
  print 0, "assume", "part", name; print 0, "install", 0
  for (i = 1; i < n; i++) { print 0, "compile", i, "g"; print 0, "inline", i, 0 }
  print 1, "invalidate", name
}' > log
timeout 20 "$PROGRAM" log > report
head -3 report | tr -d , | grep -F "wasted in $size discards" > /dev/null
timeout 20 "$PROGRAM" --culprits log > report
expect_text "Functions were slow for 0.001 ms" "Culprits most slow time first"
timeout 20 "$PROGRAM" --join 'x*x' log > report
expect_text "broken assumption: x*x (1 name)"
timeout 20 "$PROGRAM" --culprits --join 'x*x' log > report
expect_text "broken assumption: x*x (1 name)"
