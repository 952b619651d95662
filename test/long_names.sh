#!/bin/sh
# A name's length may cost time where the log has it or the report prints it, but not for each
# compilation that depends on it. So each kind of name in turn gets 4 MB, and every report has to
# stay quick. The histories are left out, since they print those names in every row.
set -eu
. "$(dirname "$0")/helpers.sh"

# Writes a log of rounds, in each of which many compilations copy one whose assumption then breaks.
# It takes these settings, each as NAME=VALUE:
#   long      which of the words FUNCTION, INLINED, ASSUMPTION and REASON are long, split by |
#   likeness  whether a long word is the `same` in each round, or `alike` but for its last byte
#   triggers  whether the assumption is the `only` trigger, or one of `many`
#   callers   whether `all`, `half` or `none` of the copies are in versions of one function
#   rounds, copies  how many rounds there are, and how many copies in each
write_log() {
  echo "the log with $*"
  awk '
    function name(word) { return word !~ "^(" long ")$" ? word : likeness == "same" ? x : x round }

    END {
      for (x = "x"; length(x) < 4000000; ) x = x x

      # A map with only a few keys may not hash them.
      for (i = 0; triggers == "many" && i < 90; i++) {
        print 0, "compile", "o" i, "other"; print 0, "discard", "o" i, i % 30
      }

      for (round = 1; round <= rounds; round++) {
        root = "root" round; part = "part" round
        print round, "compile", root, name("FUNCTION")
        print round, "inline", root, part, name("INLINED")
        print round, "assume", long ~ /INLINED/ ? part : root, name("ASSUMPTION")
        print round, "install", root
        for (i = 0; i < copies; i++) {
          # The versions of g make the loop that wastes the most, and so is shown.
          id = round "-" i; is_version = callers == "all" || (callers == "half" && i % 2 == 0)
          print round, "compile", id, is_version ? "g" : callers == "half" ? "g" i : "g" id
          print round, "inline", id, root
        }

        if (triggers == "many") print round + 1, "discard", root, name("REASON")
        print round + 1, "invalidate", name("ASSUMPTION")
      }

      print 9, "end"
    }' likeness=same triggers=many callers=half rounds=3 copies=40000 "$@" /dev/null > log
}

# Runs the log with the options that follow the text, and looks for that in the report.
expect_quickly() {
  wanted=$1
  shift
  expect_exit 0 timeout 5 "$PROGRAM" "$@" log
  expect_text out "$wanted"
}

# One break reaches every compilation, through a copied function that has the same long name.
write_log long='INLINED|ASSUMPTION' triggers=only callers=all rounds=1 copies=119999
expect_quickly "wasted in 120,000 discards"
expect_quickly "Functions were slow for 0.015 ms" --culprits
expect_text out "Culprits, most slow time first"
expect_quickly "broken assumption: x*x (1 name)" --join 'x*x'
expect_quickly "broken assumption: x*x (1 name)" --culprits --join 'x*x'

# One assumption breaks three times, and each time discards new functions.
write_log long=ASSUMPTION triggers=only callers=none
expect_quickly "in 120,003 discards" --top 1
expect_quickly "Culprits, most slow time first" --top 1 --culprits

for word in FUNCTION INLINED ASSUMPTION REASON; do
  for likeness in same alike; do
    write_log long="$word" likeness="$likeness"
    expect_quickly "in 120,093 discards" --top 1
    expect_quickly "Culprits, most slow time first" --top 1 --culprits
    expect_quickly "broken assumption: * (" --top 1 --culprits --join '*'
    expect_quickly "in 3 discards" --top 1 -t 7
  done
done
