#!/bin/sh
# Checks single runs with the largest --last, at real sizes.
set -eu
. "$(dirname "$0")/checks.sh"

# The largest table's report gains the four lines of THE WINNER and a blank one, and that's all.
lab --slots 4294967295 --empty 0.99999999 --key 43 > usual
lab --slots 4294967295 --empty 0.99999999 --key 43 --last 4294967295 > with_last
sed '/^THE WINNER$/,/^$/d' with_last > without_winner
expect_same "the rest of a report with --last" usual without_winner
expect_equal "the lines that --last adds" $(($(count_lines < with_last) - $(count_lines < usual))) 5
expect_line "the largest table's means" with_last '^the last 43, on average  *1.0  *1.0  *1.0$'

# Over all the keys of a large full table, the means are the summary's.
lab --slots 20000000 --empty 0 --last 4294967295 > report
means=$(summary_figures report | awk '{ printf "  *%s", $3 }')
expect_line "the means of all the keys" report "^the last 20,000,000, on average$means\$"
expect_line "the winner over all the keys" report '^The winner is double hashing.$'
