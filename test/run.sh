#!/bin/sh
# Tests the output and exit codes of the built program, $PROGRAM. It runs in an empty folder.
set -eu
. "$(dirname "$0")/helpers.sh"

printf '0 compile 1 f\n5 install 1\n' > good
expect_exit 0 "$PROGRAM" good

printf '0 compile 1 f\n5 instal 1\n' > bad
expect_exit 1 "$PROGRAM" bad
expect_text err 'line 2: expected an event'

expect_exit 2 "$PROGRAM" missing
expect_text err 'no such file or folder'

# A report that can't be written mustn't look like a success.
if [ -w /dev/full ]; then
  expect_exit 3 sh -c '"$PROGRAM" good > /dev/full'
  expect_text err 'the output is incomplete'
fi

# A reader that stops early ends the command quietly. The report is far larger than a pipe holds.
awk 'BEGIN { for (i = 0; i < 20000; i++) print 0, "compile", i, "f" i }' > wide
{ code=0; "$PROGRAM" wide 2> err || code=$?; echo "$code" > code; } | head -1 > /dev/null
expect_text code 141
[ ! -s err ] || { echo "expected no message, but got: $(cat err)"; exit 1; }

# Even that reader is told of a line that was left out.
{ cat wide; printf '0 compile'; } | { "$PROGRAM" 2> err || true; } | head -1 > /dev/null
expect_text err 'line 20001 has no line ending'

expect_exit 0 "$PROGRAM" --help
expect_text out usage
