# Nearly Full Table Lab

Students of data structures learn that full hash tables get slow, but seldom see how much the layout
matters. This command fills three tables almost completely with the same keys, and shows what the
last few insertions cost. The cost is counted in probes, and a probe is a look at one slot.

- **Linear probing** tries the key's home slot, then the next one, and so on.
- **Double hashing** does the same, in steps whose length depends on the key.
- **Funnel hashing** tries one small bucket in each of a series of levels, each about three quarters
  the size of the one above. A key that finds them all full tries a small overflow area: first a few
  random slots, and then the emptier of two buckets. If those are full too, the insertion fails.

## Running an experiment

Build the lab, and then fill 1,000 slots until 1% of them are left, following the last key:

    stet build -o tmp/tablelab
    tmp/tablelab --slots 1000 --empty 1% --key 990

The report begins with a summary. Any keys that found no room are listed after it, and their probes
are left out of every mean and histogram.

    SUMMARY
                    placed  failed  mean probes  most probes  for key
    linear probing     990       0         21.3          696      980
    double hashing     990       0          4.6          139      986
    funnel hashing     990       0         44.8          178      990

    FAILED INSERTIONS
    None.

The histograms show how the costs are spread. The classic methods place half of the keys with one
probe, but have a long tail. The funnel pays more for a typical key, and its costs stop short.

    PROBE HISTOGRAMS
    How many keys took that many probes. Each further # is four times as many.
       probes  linear probing  double hashing  funnel hashing
            1  487 #####       500 #####        18 ###
            2  144 ####        176 ####         18 ###
          3-4  101 ####        115 ####         36 ###
          5-8   89 ####         97 ####         72 ####
         9-16   53 ###          60 ###         136 ####
        17-32   38 ###          23 ###         208 ####
        33-64   18 ###           8 ##          260 #####
       65-128   12 ##            9 ##          192 ####
      129-256   17 ###           2 #            50 ###
      257-512   26 ###           .               .
    513-1,024    5 ##            .               .

The next section gives the cost of the last keys, on average and then one by one. Here and below,
`[...]` stands for lines that are left out.

    THE LAST INSERTIONS
    probes for                linear probing  double hashing  funnel hashing
    the last 100, on average           167.0            23.9           134.2
    the last 10, on average            229.1            78.6           173.5
    [...]
    key 990                              343               5             178

The occupancy shows that the funnel fills from the top. Its first level has 18 buckets of 14 slots.

    FUNNEL OCCUPANCY
                     buckets  slots  keys    full
    level 1          18 x 14    252   252  100.0%  ####################
    level 2          14 x 14    196   196  100.0%  ####################
    [...]
    level 13          1 x 14     14    10   71.4%  ##############......
    random overflow    6 x 1      6     0    0.0%  ....................

The report ends with the key's route in each table. In double hashing it passed four earlier keys,
and in the funnel it found a full bucket in every level but the last.

    ROUTE OF KEY 990 in double hashing
    Placed in slot 60 after 5 probes, in steps of 817.
    probe  slot  found
        1   792  key 843
        2   609  key 892
        3   426  key 172
        4   243  key 355
        5    60  room

    ROUTE OF KEY 990 in funnel hashing
    Placed in slot 989 after 178 probes.
              bucket  probes  found  slots
    level 1       14      14  full   196-209
    level 2       11      14  full   406-419
    [...]
    level 13       0      10  room   980-989

The funnel pays off in larger and fuller tables. The lab has a million slots by default, and here are
some things to try:

    tmp/tablelab --empty 5%                       # with room to spare, the funnel is the slowest on average
    tmp/tablelab --empty 1/100000                 # with very little, its last keys are by far the cheapest
    tmp/tablelab --key 998998                     # follow double hashing's unluckiest key
    tmp/tablelab --slots 200 --empty 0 --key 200  # watch a funnel insertion fail

### Naming a winner

With `--last`, the report also compares that many last keys, and names a winner:

    tmp/tablelab --slots 10000 --empty 1/10000 --last 10

    THE WINNER
    probes for               linear probing  double hashing  funnel hashing
    the last 10, on average         2,168.5         1,174.0           514.4
    Funnel hashing failed 1 key in this run, so it can't win.
    The winner is double hashing.

Of the methods that failed no key in the whole run, the one with the lowest mean wins, compared before
rounding. If two of them share it, the run is a tie.

### Sweeping several fractions

A sweep repeats the experiment over several fractions and seeds, to show how the cost grows as a table
fills. It prints a table for each fraction, with the means, the theory and the runs that each method
won. That table also names the seed and the key that took the most probes, which you can follow with
`--seed` and `--key`. The last table sets the fractions side by side:

    tmp/tablelab --slots 50000 --sweep 10%,0.01,1/2000 --runs 4 --seed 1000

    THE LAST KEYS, ON AVERAGE
    empty   linear probing  double hashing  funnel hashing  failed  most wins
    10%               27.7             8.6            71.0       0  double hashing
    0.01           2,967.0            69.0           253.6       0  double hashing
    1/2000        23,172.3         1,657.8           536.5       0  funnel hashing

A sweep's means pool the placed keys of all its runs, and its best and worst runs have the lowest and
highest last-key means. With `--csv`, it prints a line for each fraction, seed and method instead.

## Options

| Option | What it sets | Default |
|-|-|-|
| `-n`, `--slots N` | The size of each table, up to 4294967295, since keys have 32 bits | 1000000 |
| `-e`, `--empty FRACTION` | How much is left empty, written like `1/1000`, `0.001` or `0.1%`, with up to 16 digits in a number | 1/1000 |
| `-s`, `--seed N` | The hash functions. The same options always give the same report | 1 |
| `-k`, `--key N` | A key whose routes to show. The keys are 1, 2, 3 and so on. It can be repeated | |
| `--sweep FRACTIONS` | The fractions of a sweep, each written as for `--empty`, with commas between them. Repeating it adds more fractions. It can't be used with `--empty` or `--key` | |
| `--runs R` | How many seeds a sweep tries for each fraction, counting up from `--seed`. Up to 10000 | 10 |
| `--last L` | How many last keys to compare, in a single run or a sweep, up to 4294967295. If there are fewer keys, it takes them all | 10 in a sweep. Without it, a single run names no winner |
| `--csv` | Whether a sweep prints its data in place of its report | |

## Warnings and limits

- **Read a mean together with its method's failures.** The means, and every probe figure in the CSV,
  cover placed keys only. A mean of no keys is `-`, or blank in the CSV.
- **The theory is for large tables.** It's the last keys' mean of (1 + 1/d²)/2 for linear probing and
  1/d for double hashing, where d is the fraction that's empty as a key arrives. It's `-` for the
  funnel, and where it's more than the number of slots. It overstates linear probing in nearly full
  tables. It overstates double hashing too when very few slots are spare:
  `--slots 100000 --sweep 0 --runs 400` measures 20,202.5 against 29,289.7 in theory, and with 10 slots
  to spare it's 6,289.6 against 6,687.7.
- **A small funnel may fail more keys with more room,** since it's laid out afresh for each size and
  fraction, in whole buckets. `--slots 1000 --sweep 0.3%,0.19%,0.1%,0 --runs 1000` fails 599, 1,062, 7
  and 120 keys. The middle two both have one slot to spare, but 0.19% has buckets of 19 slots and no
  two-choice overflow, while 0.1% has buckets of 20 and both overflow areas. A single run shows the
  layout, under FUNNEL OCCUPANCY.
- **A comma in `--sweep` always separates two fractions,** so write `1/10000` and not `1/10,000`. To
  catch that slip, a list is refused if any fraction in it begins with 0 and then another digit, such
  as `000` or `05%`. `0`, `0%`, `0.05` and `0/5` are fine, and `0,5%` is two fractions.
- **Large tables take time and memory.** The default takes about a tenth of a second, and 100 million
  slots about 11 seconds. The three tables need a little over 12 bytes of memory for each slot. A sweep
  makes one run at a time, so it needs little more memory than a single run, and takes as long as all
  of its runs would.

## What's proved

These hold for every run that finishes. They're about the experiment and the numbers that it gives.
Getting your options to it, and its numbers onto the screen, is only tested.

- **The comparison is fair.** Each method is run once, with exactly the slots that you asked for, the
  same hash functions, and the keys 1, 2, 3 and so on, in that order. The number of slots to spare
  is your fraction of the table, rounded down. The funnel's areas cover its slots with no gap or
  overlap, and no level is larger than the one above it.
- **A funnel key goes past a level only if its bucket there is full.** If it stops at a level, it
  takes the first empty slot of its own bucket.
- **No key is ever moved or overwritten.** An insertion puts its key in one empty slot, or fails and
  changes nothing. The finished table holds the keys that were counted as placed, once each, and no
  others.
- **Probe counts are the textbook's.** Each method gives a key a list of slots to try, as
  src/textbook.stet sets out. The key takes the first empty one, and its count is how many it tried,
  including that one. It fails only if every slot on its list is taken, and then they're all counted.
- **Linear probing and double hashing never fail a key.** Their lists reach every slot, whatever the
  table's size.
- **Every key is counted once, as placed or as failed.** Only placed keys count toward a mean, a
  histogram or the most expensive key, and each is in the histogram's row for its cost. Failures have
  a total of their own, and the first three are named. Each of the last ten keys is listed with what
  it cost.
- **A route is the one that the key took,** with the same probe count and outcome. A funnel's route
  has every slot that the key looked at, in order, in the right areas and buckets. A classic route
  has the key's step, its last probe, and up to five of its first probes, with the keys that they
  found.
- **Every run in a sweep is the one that the same slots, fraction and seed give alone.** A fraction
  has one run for each seed, in order. In it, each method places and fails as many keys as it would
  alone, with the same probes for the placed keys and the last keys, and the same most expensive key.
- **A sweep's totals count each of a fraction's runs once, and leave failed keys out of the means.**
  The means of all keys and of the last keys are the placed keys' probes divided by their number,
  rounded half up. The means of the best and worst runs, and those in the CSV, are only tested.
- **A method never wins a run in which it failed a key.** Of the methods that failed none, the one
  with the lowest last-key mean wins, compared before rounding. If two of them share it, nobody wins.
  "Most wins" goes to the method that won more runs than each of the others, if there is one.
- **A single run has the last-key means and the winner of a sweep of that one run.** With the same
  slots, fraction, seed and `--last`, each method has as many failed keys in both, as many placed last
  keys, and as many probes for those. The run's winner is the method that the sweep credits, and it's
  a tie exactly when the sweep credits nobody.

The compiler also checks that the program uses no clock and no random numbers.

## What's only tested

These have tests, but no proof:

- The hash functions, and that the funnel's sizes follow the paper's formulas for the fraction that
  you asked for (see NOTES.md). The proofs take both as they are, so they'd hold for a bad hash too,
  or for a funnel that had no levels and failed many keys. The classic methods' means are compared
  with theory, and the funnel's sizes are tested on each side of where their formulas round.
- That the order of the two-choice area's slots puts a key in the emptier bucket.
- Reading the options, filling in their defaults and passing them to the experiment or the sweep.
- That a sweep runs every fraction that you gave, in order, or refuses before it prints anything.
- Refusing a key that wasn't inserted, and that the last insertions are averaged over 10, 100, 1,000
  keys and so on.
- All of the printing, including how means are written and the count of each level's keys. Every line
  of a single run's report is compared with a plain version of the lab (src/plain_report.tests) on
  tables of up to 1,000 slots, and eight whole reports are compared byte for byte. test/large_reports.sh
  checks that large ones add up.
- That THE WINNER prints those means and that winner, that it names just the methods that failed a
  key as unable to win, and that `--last` changes nothing else in a report. The section is compared
  with the plain version's, with the summary's failures, and with a sweep's means and wins.
- A sweep's theory, its best and worst runs, which run had the most probes, that each fraction is run
  and shown in its turn, and its report and CSV as they're printed. Both are compared with a plain
  version (src/plain_sweep.tests) on small tables, and six whole outputs byte for byte. That a sweep
  holds only one run's tables at a time was measured by hand.
- That the same options give the same report.
- That the program finishes and doesn't panic. As a route is found, it's checked never to pass an
  empty slot.

To check all of this, run `stet prove --thorough` and then `stet test --thorough --scripts`. Each
module's tests are beside it in src/, the tests of the whole command are in src/command/, and the
scripts in test/ try the built program at real sizes.
