#!/bin/sh
# Tests the output and exit codes of the built program, $PROGRAM. It runs in an empty folder.
set -eu

. "$(dirname "$0")/helpers.sh"

printf 'death,burial\n1850-03-xx ~,1850-02-20\n' > in
printf 'death,burial\n1850-03-XX~,1850-02-20\n' > expected
expect_exit 0 "$PROGRAM" in
diff expected out

expect_exit 1 "$PROGRAM" --leeway 7 in
diff expected out
expect_text err 'line 2: conflict'

if [ -w /dev/full ]; then
  expect_exit 3 sh -c '"$PROGRAM" in > /dev/full'
  expect_text err 'the normalized register is incomplete'

  # A lost report is lost output too, whether or not it had a problem to tell of.
  expect_exit 3 sh -c '"$PROGRAM" in 2> /dev/full'
  expect_exit 3 sh -c '"$PROGRAM" --leeway 7 in 2> /dev/full'
  diff expected out
fi

expect_exit 3 sh -c '"$PROGRAM" in 2>&-'

expect_exit 2 "$PROGRAM" missing
expect_text err 'no such file or folder'

expect_exit 0 "$PROGRAM" --help
expect_text out usage
expect_text out --any-digit
expect_text out '--within DAYS'
