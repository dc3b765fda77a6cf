#!/bin/sh
# Tests the output and exit codes of the built program, $PROGRAM. It runs in an empty folder.
set -eu
. "$(dirname "$0")/helpers.sh"

cat > in <<END
gain K
block drive = K / (s (s + 1) (s + 2)) <- -drive
END
expect_exit 0 "$PROGRAM" in
expect_text out 's^3 + 3 s^2 + 2 s + K'
expect_text out '0 < K < 6'
expect_exit 1 "$PROGRAM" in --at 6

if [ -e /dev/full ]; then
  expect_exit 3 sh -c '"$PROGRAM" in > /dev/full'
  expect_text err 'the output is incomplete'
fi

expect_exit 2 "$PROGRAM" missing
expect_text err 'no such file or folder'

expect_exit 0 "$PROGRAM" --help
expect_text out usage
expect_text out '--places N'
