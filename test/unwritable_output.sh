#!/bin/sh
# Checks that output that can't be written gives a message and exit code 1.
set -eu
. "$(dirname "$0")/checks.sh"

if [ ! -w /dev/full ]; then
  echo "this machine has no /dev/full" > "$SKIP_FILE"
  exit 0
fi

for options in "" "--sweep 5%" "--sweep 5% --csv"; do
  code=0
  "$PROGRAM" --slots 100 $options > /dev/full 2> errors || code=$?
  expect_equal "the exit code with '$options'" $code 1
  expect_line "the message with '$options'" errors 'the report is incomplete'
done
