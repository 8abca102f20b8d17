#!/bin/sh
# Tests the built program, $PROGRAM. It runs in an empty folder.
set -eu

"$PROGRAM" > out
grep -qF 'Each method gets 999,000 keys and 1,000,000 slots' out

"$PROGRAM" --help > help
grep -qF -- '--empty' help
