#!/bin/sh
# Tests the built program, $PROGRAM, at real sizes. It runs in an empty folder.
set -eu

# Checks that the report in `out` adds up, for the given numbers of slots and keys. Its last key has
# to be the one whose routes it shows.
check_report() {
  tr -d ',#' < out | awk -v slots="$1" -v keys="$2" '
    function expect(holds, what) { if (!holds) { print "wrong: " what; is_wrong = 1 } }

    /^[A-Z][A-Z]/ { section = $1; next }
    section == "SUMMARY" && NF == 7 && $3 != "mean" {
      placed[++methods] = $3
      expect($3 + $4 == keys, $1 ": placed plus failed")
    }
    section == "PROBE" && NF == 4 { for (m = 1; m <= 3; m++) in_histogram[m] += $(m + 1) }
    section == "THE" && $1 == "key" && $2 == keys {
      gsub(/failed|[()]/, "")
      for (m = 1; m <= 3; m++) last_cost[m] = $(m + 2)
    }
    section == "FUNNEL" && $4 == "x" { funnel_slots += $6; funnel_keys += $7 }
    section == "ROUTE" && /^Placed/ { route_cost[++routes] = $6 }
    section == "ROUTE" && /^Failed/ { route_cost[++routes] = $3 }

    END {
      expect(methods == 3 && routes == 3, "the number of methods")
      for (m = 1; m <= 3; m++) {
        expect(in_histogram[m] == placed[m], "the sum of histogram " m)
        expect(route_cost[m] == last_cost[m], "the length of route " m)
      }
      expect(funnel_slots == slots, "the sum of the funnel slots")
      expect(funnel_keys == placed[3], "the sum of the funnel keys")
      exit is_wrong
    }'
}

"$PROGRAM" --key 999000 > out
check_report 1000000 999000

# The methods run on separate threads, which mustn't show in the report.
"$PROGRAM" --key 999000 | cmp - out

# A completely full table, for which linear probing counts tens of billions of probes.
"$PROGRAM" --slots 20000000 --empty 0 --key 20000000 > out
check_report 20000000 20000000

"$PROGRAM" --slots 200 --empty 0 --key 200 > out
check_report 200 200

# The largest table. It's nearly empty, so little of its memory is ever touched.
"$PROGRAM" --slots 4294967295 --empty 0.99999999 --key 43 > out
check_report 4294967295 43

# With the most last keys, it gains the four lines of THE WINNER and a blank one, and that's all.
"$PROGRAM" --slots 4294967295 --empty 0.99999999 --key 43 --last 4294967295 > with_last
sed '/^THE WINNER$/,/^$/d' with_last | cmp - out
[ "$(wc -l < with_last)" -eq "$(($(wc -l < out) + 5))" ]
grep -q '^the last 43, on average  *1.0  *1.0  *1.0$' with_last

# Over all the keys of a large full table, the means are the summary's.
"$PROGRAM" --slots 20000000 --empty 0 --last 4294967295 > out
means=$(awk '/^SUMMARY$/, /^$/ { if (NF == 7 && $3 != "mean") printf "  *%s", $5 }' out)
grep -q "^the last 20,000,000, on average$means\$" out
grep -q '^The winner is double hashing.$' out

# Each run of a sweep has the figures that it has alone, where the last 1,000 keys are a stretch too.
"$PROGRAM" --sweep 1/1000,0 --runs 2 --seed 7 --last 1000 --csv > data
for empty in 1/1000 0; do
  for seed in 7 8; do
    "$PROGRAM" --empty $empty --seed $seed | tr -d , | awk '
      /^[A-Z][A-Z]/ { section = $1 }
      section == "SUMMARY" && NF == 7 && $3 != "mean" { row[++methods] = $3 " " $4 " " $6 " " $7 }
      /^the last 1000 / { for (m = 1; m <= 3; m++) print row[m], $(m + 5) }'
  done
done > alone
awk -F , 'NR > 1 { print $6, $7, $12, $13, $11 }' data | cmp - alone
[ "$(wc -l < alone)" -eq 12 ]

# The most runs, ending at the largest seed. Each has a line for each method, once.
"$PROGRAM" --slots 100 --sweep 5% --runs 10000 --seed 18446744073709541616 --csv > data
[ "$(wc -l < data)" -eq 30001 ]
[ "$(cut -d , -f 4,5 data | sort -u | wc -l)" -eq 30001 ]
tail -n 1 data | grep -q '^100,5%,5,18446744073709551615,funnel hashing,'

# A sweep of the largest table, with the most last keys.
"$PROGRAM" --slots 4294967295 --sweep 0.99999999 --runs 2 --last 4294967295 > out
grep -q '^the last 43, on average  *1.0  *1.0  *1.0$' out

# README.md and NOTES.md quote these figures, so correct them there if they ever change.
"$PROGRAM" --slots 1000 --sweep 0.3%,0.19%,0.1%,0 --runs 1000 > out
[ "$(awk '/^failed keys/ { printf "%s ", $5 }' out)" = "599 1,062 7 120 " ]

"$PROGRAM" --slots 1000 --empty 0.19% > out
grep -q '^level 1  *13 x 19 ' out
[ "$(grep -c '^two-choice overflow' out)" -eq 0 ]
"$PROGRAM" --slots 1000 --empty 0.1% > out
grep -q '^level 1  *13 x 20 ' out
grep -q '^two-choice overflow' out

"$PROGRAM" --slots 100 --sweep 5% --runs 10000 --csv > data
[ "$(awk -F , 'NR > 1 && $7 > 0' data | wc -l)" -eq 959 ]

"$PROGRAM" --slots 100000 --sweep 0,1/10000 --runs 400 > out
[ "$(awk '/^the last 10,|^  in theory/ { printf "%s ", $(NF - 1) }' out)" \
  = "20,202.5 29,289.7 6,289.6 6,687.7 " ]

# Output that can't be written gives exit code 1.
if [ -w /dev/full ]; then
  for options in "" "--sweep 5%" "--sweep 5% --csv"; do
    code=0
    "$PROGRAM" --slots 100 $options > /dev/full 2> errors || code=$?
    [ $code -eq 1 ]
    grep -q 'the report is incomplete' errors
  done
fi
