#!/bin/sh
# Runs large logs of awkward shapes through $PROGRAM. Each would take far too long if the work grew
# with the square of its size. SIZE sets how many compilations each has.
set -e
size=${SIZE:-120000}

# Runs the log that an awk program prints, and looks for each further argument in the report.
check() {
  awk -v n="$size" "BEGIN { $1 }" > log
  shift
  timeout 120 "$PROGRAM" log > report
  timeout 120 "$PROGRAM" --histories log > histories
  tr -d , < report > plain
  for text in "$@"; do
    grep -qF -- "$text" plain || { echo "expected '$text' in:"; head -20 report; exit 1; }
  done
}

# Each compilation copies the one before, and the first one's assumption breaks last.
check '
  for (i = 1; i <= n; i++) {
    print i, "compile", i, "f" i; print i, "assume", i, "a" i
    if (i > 1) print i, "inline", i, i - 1
    print i, "install", i
  }
  for (i = n; i > n / 2; i--) print n, "invalidate", "a" i
  print n, "invalidate", "a1"
' "wasted in $size discards" "of which 0 discarded nothing" "never settle: none"

# One compilation inlines a deep nest of functions.
check '
  print 0, "compile", 0, "top"
  for (i = 1; i <= n; i++) { print 0, "inline", i - 1, i, "f" i; print 0, "assume", i, "a" i }
  print 1000, "install", 0
  for (i = n; i > 0; i--) print 1000, "invalidate", "a" i
' "1.000 ms was wasted in 1 discard." "of which $((size - 1)) discarded nothing"

# One function goes round one loop all the time.
check '
  for (i = 1; i <= n; i++) {
    t = i * 10; print t, "compile", i, "f"; print t, "assume", i, "a"
    print t + 1, "install", i; print t + 5, "invalidate", "a"
  }
' "wasted in $size rounds" "still going"

# One function has a great many short loops.
check '
  for (i = 0; i < n; i++) {
    t = i * 10; print t, "compile", i, "f"; print t + 1, "install", i
    print t + 5, "discard", i, "reason" int(i / 3)
  }
' "never settle: $((size / 3)) "

# Every compilation depends on two names of 4 MB, so copying or hashing them for each would take far
# too long. The histories are left out, since they print those names in every row.
awk -v n="$size" 'BEGIN {
  for (name = "x"; length(name) < 4000000; ) name = name name
  print 0, "compile", 0, "f"; print 0, "inline", 0, "part", name
  print 0, "assume", "part", name; print 0, "install", 0
  for (i = 1; i < n; i++) { print 0, "compile", i, "g"; print 0, "inline", i, 0 }
  print 1, "invalidate", name
}' > log
timeout 20 "$PROGRAM" log > report
head -3 report | tr -d , | grep -F "wasted in $size discards" > /dev/null
