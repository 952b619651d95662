#!/bin/sh
# A name's length may cost time where the log has it or the report prints it, but not for each
# compilation that depends on it. So each kind of name in turn gets 4 MB, and every report has to
# stay quick. The histories are left out, since they print those names in every row.
set -eu

# Prints three rounds, in each of which 40,000 compilations copy one whose assumption then breaks.
# The word $1 is long, and is either the same in each round or differs only in its last byte.
write_log() {
  awk -v long="$1" -v likeness="$2" '
    function name(word) { return word != long ? word : likeness == "same" ? x : x round }

    BEGIN {
      for (x = "x"; length(x) < 4000000; ) x = x x

      # A map with only a few keys may not hash them.
      for (i = 0; i < 90; i++) { print 0, "compile", "o" i, "other"; print 0, "discard", "o" i, i % 30 }

      for (round = 1; round <= 3; round++) {
        root = "root" round; part = "part" round; in_part = long == "INLINED"
        print round, "compile", root, name("FUNCTION")
        print round, "inline", root, part, name("INLINED")
        print round, "assume", in_part ? part : root, name("ASSUMPTION")
        print round, "install", root
        for (i = 0; i < 40000; i++) {
          # Half are versions of one function, whose loop wastes the most and so is shown.
          print round, "compile", round "-" i, i % 2 ? "g" i : "g"
          print round, "inline", round "-" i, root
        }

        print round + 1, "discard", root, name("REASON")
        print round + 1, "invalidate", name("ASSUMPTION")
      }

      print 9, "end"
    }' > log
}

# Runs the log with the options that follow the text, and looks for that in the report.
check() {
  text=$1
  shift
  timeout 5 "$PROGRAM" --top 1 "$@" log > report || { echo "$likeness $word, $*: exit code $?"; exit 1; }
  grep -qF -- "$text" report || { echo "$likeness $word, $*: expected '$text'"; exit 1; }
}

# The plainest case: one assumption breaks three times, and the log has no other trigger.
word=ASSUMPTION likeness=lone
awk 'BEGIN {
  for (x = "x"; length(x) < 4000000; ) x = x x
  for (round = 1; round <= 3; round++) {
    root = "root" round
    print round, "compile", root, "f"; print round, "assume", root, x; print round, "install", root
    for (i = 0; i < 40000; i++) {
      id = round "-" i; print round, "compile", id, "g" id; print round, "inline", id, root
    }

    print round, "invalidate", x
  }

  print 9, "end"
}' > log
check "in 120,003 discards"
check "Culprits, most slow time first" --culprits

for word in FUNCTION INLINED ASSUMPTION REASON; do
  for likeness in same alike; do
    write_log "$word" "$likeness"
    check "in 120,093 discards"
    check "Culprits, most slow time first" --culprits
    check "broken assumption: * (" --culprits --join '*'
    check "in 3 discards" -t 7
  done
done
