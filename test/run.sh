#!/bin/sh
# Tests the built program, $PROGRAM, at real sizes. It runs in an empty folder.
set -eu

# Checks that the report in `out` adds up, for the given numbers of slots and keys. Its last key has
# to be the one whose routes it shows.
check_report() {
  tr -d ',#' < out | awk -v slots="$1" -v keys="$2" '
    function expect(holds, what) { if (!holds) { print "wrong: " what; is_wrong = 1 } }

    /^[A-Z][A-Z]/ { section = $1; next }
    section == "SUMMARY" && NF == 7 && $3 != "mean" {
      placed[++methods] = $3
      expect($3 + $4 == keys, $1 ": placed plus failed")
    }
    section == "PROBE" && NF == 4 { for (m = 1; m <= 3; m++) in_histogram[m] += $(m + 1) }
    section == "THE" && $1 == "key" && $2 == keys {
      gsub(/failed|[()]/, "")
      for (m = 1; m <= 3; m++) last_cost[m] = $(m + 2)
    }
    section == "FUNNEL" && $4 == "x" { funnel_slots += $6; funnel_keys += $7 }
    section == "ROUTE" && /^Placed/ { route_cost[++routes] = $6 }
    section == "ROUTE" && /^Failed/ { route_cost[++routes] = $3 }

    END {
      expect(methods == 3 && routes == 3, "the number of methods")
      for (m = 1; m <= 3; m++) {
        expect(in_histogram[m] == placed[m], "the sum of histogram " m)
        expect(route_cost[m] == last_cost[m], "the length of route " m)
      }
      expect(funnel_slots == slots, "the sum of the funnel slots")
      expect(funnel_keys == placed[3], "the sum of the funnel keys")
      exit is_wrong
    }'
}

"$PROGRAM" --key 999000 > out
check_report 1000000 999000

# The methods run on separate threads, which mustn't show in the report.
"$PROGRAM" --key 999000 | cmp - out

# A completely full table, for which linear probing counts tens of billions of probes.
"$PROGRAM" --slots 20000000 --empty 0 --key 20000000 > out
check_report 20000000 20000000

"$PROGRAM" --slots 200 --empty 0 --key 200 > out
check_report 200 200

# The largest table. It's nearly empty, so little of its memory is ever touched.
"$PROGRAM" --slots 4294967295 --empty 0.99999999 --key 43 > out
check_report 4294967295 43
