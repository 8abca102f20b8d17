# Nearly Full Table Lab

A teaching command that fills hash tables almost completely, and shows what the last few insertions
cost. It feeds the same keys to three methods:

- **Linear probing** tries the key's home slot, then the next one, and so on.
- **Double hashing** does the same, in steps whose length depends on the key.
- **Funnel hashing** tries one small bucket in each of a series of levels, each about three quarters
  the size of the one above. A key that finds them all full tries a small overflow area: first a few
  random slots, and then the emptier of two buckets. If those are full too, the insertion fails.

The report has a summary, any failed insertions, probe histograms, the cost of the last insertions,
the occupancy of each level, and the routes of any keys that you choose. With `--last`, it also names
the winner. A sweep repeats the experiment over several fractions and seeds, to show how the cost
grows as a table fills.

## Running it

    stet build -o tmp/tablelab
    tmp/tablelab

That fills a million slots until a thousandth of them are left. Here's part of what it prints:

    THE LAST INSERTIONS
    probes for                    linear probing  double hashing  funnel hashing
    the last 100,000, on average         3,689.0            46.1           228.1
    the last 10,000, on average         33,208.3           238.8           375.8
    the last 1,000, on average         191,582.8           668.2           481.6
    the last 100, on average           212,926.5         1,031.1           519.5

| Option | What it sets | Default |
|-|-|-|
| `-n`, `--slots N` | The size of each table, up to 4294967295, since keys have 32 bits | 1000000 |
| `-e`, `--empty FRACTION` | How much is left empty, written like `1/1000`, `0.001` or `0.1%`, with up to 16 digits in a number | 1/1000 |
| `-s`, `--seed N` | The hash functions. The same options always give the same report | 1 |
| `-k`, `--key N` | A key whose routes to show. The keys are 1, 2, 3 and so on. It can be repeated | |
| `--sweep FRACTIONS` | Runs a sweep of these fractions, each written as for `--empty`, with commas between them. None may begin with 0 and then another digit. It can be repeated, but can't be used with `--empty` or `--key` | |
| `--runs R` | How many seeds a sweep tries for each fraction, counting up from `--seed`. Up to 10000 | 10 |
| `--last L` | How many last keys to compare, in a single run or a sweep, up to 4294967295. If there are fewer keys, it takes them all | 10 in a sweep. Without it, a single run names no winner |
| `--csv` | Prints a sweep's data in place of its report | |

Some things to try:

    tmp/tablelab --empty 5%                       # with room to spare, the funnel is the slowest on average
    tmp/tablelab --empty 1/100000                 # with very little, its last keys are by far the cheapest
    tmp/tablelab --key 998998                     # follow double hashing's unluckiest key
    tmp/tablelab --slots 200 --empty 0 --key 200  # watch a funnel insertion fail

The default takes about a tenth of a second, and 100 million slots about 11 seconds. The three tables
need a little over 12 bytes of memory for each slot.

## The winner of a single run

    tmp/tablelab --slots 50000 --empty 1/2000 --seed 1001 --last 25

That adds one section to the report, with the means that a sweep of just this run would show:

    THE WINNER
    probes for               linear probing  double hashing  funnel hashing
    the last 25, on average        18,990.2         1,172.3           529.0
    The winner is funnel hashing.

Of the methods that failed no key, the one with the lowest mean wins, compared before rounding. If
two of them share it, the last line is `It's a tie.` A sweep has the same rule.

A method that failed any key neither wins nor ties, since its mean leaves its failures out. Its mean
is `-` if it placed none of the last keys. Whatever its mean, it gets a line with the number of keys
that it failed in the whole run, as with `--slots 10000 --empty 1/10000 --last 10`:

    the last 10, on average         2,168.5         1,174.0           514.4
    Funnel hashing failed 1 key in this run, so it can't win.
    The winner is double hashing.

## Sweeps

    tmp/tablelab --slots 50000 --sweep 10%,0.01,1/2000 --runs 4 --seed 1000

That prints a table for each fraction, and then one that sets them side by side. It ends like this:

    EMPTY 1/2000: 49,975 keys, 25 to spare
                             linear probing  double hashing  funnel hashing
    failed keys                           0               0               0
    all keys, on average              126.7             7.5            77.0
    the last 10, on average        23,172.3         1,657.8           536.5
      in theory                           -         1,654.1               -
      in the best run              19,911.3         1,379.4           536.5
      in the worst run             30,195.1         1,937.1           536.5
    runs won                              0               0               4
    most probes                      48,109           4,707             541
      with seed                        1001            1001            1000
      for key                         49971           49972           49975

    THE LAST KEYS, ON AVERAGE
    empty   linear probing  double hashing  funnel hashing  failed  most wins
    10%               27.7             8.6            71.0       0  double hashing
    0.01           2,967.0            69.0           253.6       0  double hashing
    1/2000        23,172.3         1,657.8           536.5       0  funnel hashing

- **The means** pool the placed keys of all the runs. Failed keys are only counted, so read a mean
  together with its method's failures. The best and worst runs have the lowest and highest last-key
  means of their own. A mean of no keys is `-`.
- **The theory** is the last keys' mean of (1 + 1/d²)/2 for linear probing and 1/d for double hashing,
  where d is the fraction that's empty as a key arrives. It's for large tables, and overstates linear
  probing in nearly full ones. It overstates double hashing too when very few slots are spare:
  `--slots 100000 --sweep 0 --runs 400` measures 20,202.5 against 29,289.7 in theory, and with 10 slots
  to spare it's 6,289.6 against 6,687.7. The theory is `-` for the funnel, and where it's more than
  the number of slots.
- **A run is won** by the method with the lowest last-key mean, before rounding, among those that
  failed no key in that run. If two share the lowest, nobody wins.
- **The most probes** come with a seed and a key, so you can follow that key in a run of its own:

      tmp/tablelab --slots 50000 --empty 1/2000 --seed 1001 --key 49971

A comma always separates two fractions, so write `1/10000` and not `1/10,000`. To catch that slip, a
list is refused if any fraction in it begins with 0 and then another digit, such as `000` or `05%`.
`0`, `0%`, `0.05` and `0/5` are fine, and `0,5%` is two fractions.

`--sweep 1% --sweep 2%` is the same as `--sweep 1%,2%`. Every list is checked before any work is done.

The funnel is laid out afresh for each size and fraction, in whole buckets, so a small table may fail
more keys with more room:

    tmp/tablelab --slots 1000 --sweep 0.3%,0.19%,0.1%,0 --runs 1000

That fails 599, 1,062, 7 and 120 keys. The middle two both have one slot to spare, but 0.19% has
buckets of 19 slots and no two-choice overflow, while 0.1% has buckets of 20 and both overflow areas.
A single run shows the layout, under FUNNEL OCCUPANCY:

    tmp/tablelab --slots 1000 --empty 0.19%

With `--csv` there's a line for each fraction, seed and method, for plotting. Every probe figure covers
placed keys only, and `last_mean` is blank if no last key was placed.

    slots,empty,spare,seed,method,placed,failed,probes,last_placed,last_probes,last_mean,most_probes,for_key
    5000,0,0,2,linear probing,5000,0,214159,1,716,716.0,4708,4993

A sweep makes one run at a time, so it needs little more memory than a single run, and takes as long
as all of its runs would.

## What's proved

These hold for every run that finishes. They're about the experiment and the numbers that it gives.
Getting your options to it, and its numbers onto the screen, is only tested.

- **The comparison is fair.** Each method is run once, with exactly the slots that you asked for, the
  same hash functions, and the keys 1, 2, 3 and so on, in that order. The number of slots to spare
  is your fraction of the table, rounded down. The funnel's areas cover its slots with no gap or
  overlap, and no level is larger than the one above it.
- **A funnel key goes past a level only if its bucket there is full.** If it stops at a level, it
  takes the first empty slot of its own bucket.
- **No key is ever moved or overwritten.** An insertion puts its key in one empty slot, or fails and
  changes nothing. The finished table holds the keys that were counted as placed, once each, and no
  others.
- **Probe counts are the textbook's.** Each method gives a key a list of slots to try, as
  src/textbook.stet sets out. The key takes the first empty one, and its count is how many it tried,
  including that one. It fails only if every slot on its list is taken, and then they're all counted.
- **Linear probing and double hashing never fail a key.** Their lists reach every slot, whatever the
  table's size.
- **Every key is counted once, as placed or as failed.** Only placed keys count toward a mean, a
  histogram or the most expensive key, and each is in the histogram's row for its cost. Failures have
  a total of their own, and the first three are named. Each of the last ten keys is listed with what
  it cost.
- **A route is the one that the key took,** with the same probe count and outcome. A funnel's route
  has every slot that the key looked at, in order, in the right areas and buckets. A classic route
  has the key's step, its last probe, and up to five of its first probes, with the keys that they
  found.
- **Every run in a sweep is the one that the same slots, fraction and seed give alone.** A fraction
  has one run for each seed, in order. In it, each method places and fails as many keys as it would
  alone, with the same probes for the placed keys and the last keys, and the same most expensive key.
- **A sweep's totals count each of a fraction's runs once, and leave failed keys out of the means.**
  The means of all keys and of the last keys are the placed keys' probes divided by their number,
  rounded half up. The means of the best and worst runs, and those in the CSV, are only tested.
- **A method never wins a run in which it failed a key.** Of the methods that failed none, the one
  with the lowest last-key mean wins, compared before rounding. If two of them share it, nobody wins.
  "Most wins" goes to the method that won more runs than each of the others, if there is one.
- **A single run has the last-key means and the winner of a sweep of that one run.** With the same
  slots, fraction, seed and `--last`, each method has as many failed keys in both, as many placed last
  keys, and as many probes for those. The run's winner is the method that the sweep credits, and it's
  a tie exactly when the sweep credits nobody.

The compiler also checks that the program uses no clock and no random numbers.

## What's only tested

- The hash functions, and that the funnel's sizes follow the paper's formulas for the fraction that
  you asked for (see NOTES.md). The proofs take both as they are, so they'd hold for a bad hash too,
  or for a funnel that had no levels and failed many keys. The classic methods' means are compared
  with theory, and the funnel's sizes are tested on each side of where their formulas round.
- That the order of the two-choice area's slots puts a key in the emptier bucket.
- Reading the options, filling in their defaults and passing them to the experiment or the sweep.
- That a sweep runs every fraction that you gave, in order, or refuses before it prints anything.
- Refusing a key that wasn't inserted, and that the last insertions are averaged over 10, 100, 1,000
  keys and so on.
- All of the printing, including how means are written and the count of each level's keys. Every line
  of a single run's report is compared with a plain version of the lab (src/plain_report.tests) on
  tables of up to 1,000 slots, and eight whole reports are compared byte for byte. test/large_reports.sh
  checks that large ones add up.
- That THE WINNER prints those means and that winner, that it names just the methods that failed a
  key as unable to win, and that `--last` changes nothing else in a report. The section is compared
  with the plain version's, with the summary's failures, and with a sweep's means and wins.
- A sweep's theory, its best and worst runs, which run had the most probes, that each fraction is run
  and shown in its turn, and its report and CSV as they're printed. Both are compared with a plain
  version (src/plain_sweep.tests) on small tables, and six whole outputs byte for byte. That a sweep
  holds only one run's tables at a time was measured by hand.
- That the same options give the same report.
- That the program finishes and doesn't panic. As a route is found, it's checked never to pass an
  empty slot.
