#!/bin/sh
# Measures figures that README.md and NOTES.md quote. Correct them there if they ever change.
set -eu
. "$(dirname "$0")/checks.sh"

lab --slots 1000 --sweep 0.3%,0.19%,0.1%,0 --runs 1000 > report
expect_equal "the keys that small funnels fail" \
  "$(awk '/^failed keys/ { printf "%s ", $5 }' report)" "599 1,062 7 120 "

lab --slots 1000 --empty 0.19% > report
expect_line "the buckets for 0.19%" report '^level 1  *13 x 19 '
expect_equal "the two-choice areas for 0.19%" "$(grep -c '^two-choice overflow' report)" 0

lab --slots 1000 --empty 0.1% > report
expect_line "the buckets for 0.1%" report '^level 1  *13 x 20 '
expect_line "the two-choice area for 0.1%" report '^two-choice overflow'

# The seventh column is the number of failed keys.
lab --slots 100 --sweep 5% --runs 10000 --csv > data
expect_equal "the seeds with which 100 slots fail a key" \
  "$(awk -F , 'NR > 1 && $7 > 0' data | count_lines)" 959

# Double hashing's column is the last but one.
lab --slots 100000 --sweep 0,1/10000 --runs 400 > report
expect_equal "double hashing's means and their theory" \
  "$(awk '/^the last 10,|^  in theory/ { printf "%s ", $(NF - 1) }' report)" \
  "20,202.5 29,289.7 6,289.6 6,687.7 "
