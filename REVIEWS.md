# Reviews

## 2027-01-07, of 3144bab
**No bug found.**

### What I tried
- 1,840 single runs and 600 sweeps, against a slot-by-slot model written for this review. They had
  every size up to 300 and others up to 65,537, full and nearly empty tables, and the lowest and
  highest seeds. The summaries, failures, histograms, last keys, winners, occupancy, routes, sweep
  tables and CSV all agreed, and `--last` changed nothing else. The model took the hash and the
  funnel's formulas from the code, so those still haven't been checked against the paper.
- The 16 given cases, and about 90 odd command lines: each limit and one past it, long, blank and
  non-ASCII fractions, and options that clash.
- 100 million full slots (32 s, 1.2 GB), prime and highly composite sizes, 10,000 routes, 10,000 runs
  and 20,000 fractions. A sweep of 24 runs took no more memory than one run. The largest size was
  only run nearly empty.
- A full disk, a closed output, refused memory, a sweep stopped partway, and the same run 20 times
  and on one core.

### For the owner to decide
None of these breaks a rule, but each could mislead a student.
1. **THE WINNER can contradict its own row, with no reason given.** `--slots 10000 --empty 1/10000
   --last 10` shows 2,168.5, 1,174.0 and 514.4, and then "The winner is double hashing." The funnel
   failed one key, which is only shown in earlier sections. This is NOTES.md's first open question,
   and it isn't rare: it happens with 60 of the seeds 1 to 100 for those options, and with 33 of them
   for `--empty 0 --last 10`. Should the section say why the lowest mean lost?
2. **The theory overstates double hashing too, in a full table.** `--slots 100000 --sweep 0 --runs
   400` measures 20,202.5 for the last 10 keys, against 29,289.7 in theory. With 10 slots to spare
   the gap is 6%. The formula is the one that was asked for, but the help and README.md warn only
   about linear probing. Should they warn about both?
3. **Small funnels fail keys more often than NOTES.md's example suggests.** `--slots 64 --empty 5%`
   fails a key with 37% of seeds, and `--slots 6 --empty 50%` with 14%. `--slots 500` by itself does
   with 96%, since the default fraction rounds down to no spare slot. The failures are shown, and this
   was decided, but these are the sizes that a student would trace by hand. Is that still wanted?
4. **A sweep can run other fractions than were meant.** `--sweep 1/10,000` runs 1/10 and `000`, which
   is a full table, though the report itself writes thousands that way. `--sweep 1% --sweep 2%` runs
   only 2%, though `--key` can be repeated. The headings show what was run. Should these be refused?
