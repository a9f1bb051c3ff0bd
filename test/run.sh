#!/bin/sh
# Tests the output and exit codes of the built program, $PROGRAM. It runs in an empty folder.
set -eu
. "$(dirname "$0")/helpers.sh"

printf 'parcel T\nN 10 E 50\nS 50 E 50\nS 70 W 50\n' > closed
expect_exit 0 "$PROGRAM" closed
expect_text out 'closed:1: T: ok: closes exactly'

sed 's/W 50/W 05/' closed > open
expect_exit 1 "$PROGRAM" < open
expect_text out "<stdin>:1: T: doesn't close: ends 45.00 ft N 70°00'00\" E of its beginning"

# A report that's lost mustn't look like a verdict.
if [ -w /dev/full ]; then
  expect_exit 3 sh -c '"$PROGRAM" closed > /dev/full'
  expect_text err 'the report is incomplete'
fi

expect_exit 2 "$PROGRAM" missing
expect_text err 'no such file or folder'

expect_exit 0 "$PROGRAM" --help
expect_text out usage
