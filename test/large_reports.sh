#!/bin/sh
# Checks that the reports of single runs add up, at real sizes.
set -eu
. "$(dirname "$0")/checks.sh"

# check_report SLOTS KEYS [OPTION...]
# The options have to give that many slots and keys. The report, which has the last key's routes, is
# left in `report`.
check_report() {
  slots=$1 keys=$2
  shift 2
  lab "$@" --key "$keys" > report
  summary_figures report | tr -d , > summary
  tr -d ',#' < report > sections
  awk -v slots="$slots" -v keys="$keys" '
    function expect(what, actual, expected) {
      if (actual != expected) { print what ": got " actual ", but expected " expected; is_wrong = 1 }
    }

    FILENAME == "summary" {
      placed[++methods] = $1
      expect("placed plus failed for method " methods, $1 + $2, keys)
      next
    }

    # A section goes by the first word of its heading.
    /^[A-Z][A-Z]/ { section = $1; next }

    # Without its bars, a row of the histograms is a label and three counts.
    section == "PROBE" && NF == 4 { for (m = 1; m <= 3; m++) in_histogram[m] += $(m + 1) }
    section == "THE" && $1 == "key" && $2 == keys {
      gsub(/failed|[()]/, "")
      for (m = 1; m <= 3; m++) last_cost[m] = $(m + 2)
    }

    # A row of the occupancy reads like "level 1  13 x 19  247  247".
    section == "FUNNEL" && $4 == "x" { funnel_slots += $6; funnel_keys += $7 }
    section == "ROUTE" && /^Placed/ { route_cost[++routes] = $6 }
    section == "ROUTE" && /^Failed/ { route_cost[++routes] = $3 }

    END {
      expect("the number of methods", methods, 3)
      expect("the number of routes", routes, 3)
      for (m = 1; m <= 3; m++) {
        expect("the sum of histogram " m, in_histogram[m], placed[m])
        expect("the length of route " m, route_cost[m], last_cost[m])
      }
      expect("the sum of the funnel slots", funnel_slots, slots)
      expect("the sum of the funnel keys", funnel_keys, placed[3])
      exit is_wrong
    }' summary sections >&2 || fail "the report for $slots slots doesn't add up"
}

check_report 1000000 999000

# The methods run on separate threads, which mustn't show in the report.
lab --key 999000 > again
expect_same "two reports with the same options" report again

# A completely full table, for which linear probing counts tens of billions of probes.
check_report 20000000 20000000 --slots 20000000 --empty 0

# The funnel fails this table's last key.
check_report 200 200 --slots 200 --empty 0

# The largest table. It's nearly empty, so little of its memory is ever touched.
check_report 4294967295 43 --slots 4294967295 --empty 0.99999999
