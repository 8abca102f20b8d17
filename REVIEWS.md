# Reviews

## 2027-01-07, of 3144bab
**No bug found.**

### What I tried
- 1,840 single runs and 600 sweeps, against a slot-by-slot model written for this review. They had
  every size up to 300 and others up to 65,537, full and nearly empty tables, and the lowest and
  highest seeds. The summaries, failures, histograms, last keys, winners, occupancy, routes, sweep
  tables and CSV all agreed, and `--last` changed nothing else. The model took the hash and the
  funnel's formulas from the code, so those still haven't been checked against the paper.
- The 16 given cases, and about 90 odd command lines: each limit and one past it, long, blank and
  non-ASCII fractions, and options that clash.
- 100 million full slots (32 s, 1.2 GB), prime and highly composite sizes, 10,000 routes, 10,000 runs
  and 20,000 fractions. A sweep of 24 runs took no more memory than one run. The largest size was
  only run nearly empty.
- A full disk, a closed output, refused memory, a sweep stopped partway, and the same run 20 times
  and on one core.

### For the owner to decide
None of these breaks a rule, but each could mislead a student.
1. **THE WINNER can contradict its own row, with no reason given.** `--slots 10000 --empty 1/10000
   --last 10` shows 2,168.5, 1,174.0 and 514.4, and then "The winner is double hashing." The funnel
   failed one key, which is only shown in earlier sections. This is NOTES.md's first open question,
   and it isn't rare: it happens with 60 of the seeds 1 to 100 for those options, and with 33 of them
   for `--empty 0 --last 10`. Should the section say why the lowest mean lost?
2. **The theory overstates double hashing too, in a full table.** `--slots 100000 --sweep 0 --runs
   400` measures 20,202.5 for the last 10 keys, against 29,289.7 in theory. With 10 slots to spare
   the gap is 6%. The formula is the one that was asked for, but the help and README.md warn only
   about linear probing. Should they warn about both?
3. **Small funnels fail keys more often than NOTES.md's example suggests.** `--slots 64 --empty 5%`
   fails a key with 37% of seeds, and `--slots 6 --empty 50%` with 14%. `--slots 500` by itself does
   with 96%, since the default fraction rounds down to no spare slot. The failures are shown, and this
   was decided, but these are the sizes that a student would trace by hand. Is that still wanted?
4. **A sweep can run other fractions than were meant.** `--sweep 1/10,000` runs 1/10 and `000`, which
   is a full table, though the report itself writes thousands that way. `--sweep 1% --sweep 2%` runs
   only 2%, though `--key` can be repeated. The headings show what was run. Should these be refused?

## 2027-01-07, of 53cfc82
**No bug found.** This one looked where the review above didn't.

### What I tried
- The hash, against answers that don't use it. At 11 sizes from 2 to 65,536, with thousands of seeds
  each, linear probing matched Knuth's exact means, and neighboring seeds weren't correlated. Double
  hashing (3 sizes) and the funnel (8 layouts) matched models that draw their choices at random. Two
  results were 3 standard errors out, and neither came back with more seeds.
- 89 printed layouts, against the paper's conditions as I remember them. Bucket sizes, the 3/4 ratio
  and the least overflow all held. Many have fewer levels or more overflow, as NOTES.md says. There's
  no copy of the paper here, so that check is still open.
- A billion full slots, with `--last` and routes (7 minutes, 12 GB). The histograms, occupancy and
  routes added up. Keys around 2^31 and up to 2^32 - 1 were only tried in small tables, from a test.
- A reader that waits 70 s, a nonblocking pipe, a terminal, a file that's appended to or hits its size
  limit, stop and continue, three signals while busy or blocked, and other locales and environments.
- The examples in README.md and NOTES.md, and about 30 more ways to write a number or an option.
  NOTES.md's "about one seed in nine" is nearer one in ten: 959 of the first 10,000.

### For the owner to decide
The four points above are still open. Neither of these breaks a rule.
1. **Leaving more empty can make the funnel fail far more keys.** `--slots 1000 --sweep
   0.3%,0.19%,0.1%,0 --runs 1000` fails 599, 1,062, 7 and 120 keys. So three spare slots do worse than
   none, and 0.19% and 0.1% differ 150-fold though both are headed "999 keys, 1 to spare". Size does
   it too: `--sweep 1/1000 --runs 1000` fails 7 keys with 1,000 slots, and 789 with 1,010. Each has its
   own layout of whole buckets, which was decided, but a sweep doesn't show layouts, and a student may
   read the jumps as the effect of fullness. Should the help or README.md warn of this?
2. **A single run and its sweep can disagree on who won.** `--slots 500 --empty 0 --seed 64 --last 2`
   says "It's a tie.", while `--slots 500 --sweep 0 --seed 64 --last 2 --runs 1` shows the same three
   means and gives the win to double hashing. That's NOTES.md's second open question. Should they agree?
