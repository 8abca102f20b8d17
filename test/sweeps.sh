#!/bin/sh
# Checks sweeps at real sizes, and at the limits of their options.
set -eu
. "$(dirname "$0")/checks.sh"

# Each run of a sweep has the figures that it has alone, where the last 1,000 keys are a stretch too.
# Both files get the placed keys, failed keys, most probes, their key and the last keys' mean.
lab --sweep 1/1000,0 --runs 2 --seed 7 --last 1000 --csv > data
awk -F , 'NR > 1 { print $6, $7, $12, $13, $11 }' data > swept
for empty in 1/1000 0; do
  for seed in 7 8; do
    lab --empty $empty --seed $seed > report
    summary_figures report | cut -d ' ' -f 1,2,4,5 > summary
    awk '/^the last 1,000,/ { for (m = 1; m <= 3; m++) print $(m + 5) }' report > last_means
    paste -d ' ' summary last_means | tr -d ,
  done
done > alone
expect_same "a sweep's runs and the same runs alone" swept alone
expect_equal "the lines that were compared" "$(count_lines < alone)" 12

# The most runs, ending at the largest seed. Each has a line for each method, once.
lab --slots 100 --sweep 5% --runs 10000 --seed 18446744073709541616 --csv > data
expect_equal "the lines for 10,000 runs" "$(count_lines < data)" 30001
expect_equal "the lines with a seed and method of their own" \
  "$(cut -d , -f 4,5 data | sort -u | count_lines)" 30001
expect_equal "the start of the last line" \
  "$(tail -n 1 data | cut -d , -f 1-5)" "100,5%,5,18446744073709551615,funnel hashing"

# A sweep of the largest table, with the most last keys.
lab --slots 4294967295 --sweep 0.99999999 --runs 2 --last 4294967295 > report
expect_line "the largest table's means" report '^the last 43, on average  *1.0  *1.0  *1.0$'
