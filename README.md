# Nearly Full Table Lab

A teaching command that fills hash tables almost completely, and shows what the last few insertions
cost. It feeds the same keys to three methods:

- **Linear probing** tries the key's home slot, then the next one, and so on.
- **Double hashing** does the same, in steps whose length depends on the key.
- **Funnel hashing** tries one small bucket in each of a series of levels, each about three quarters
  the size of the one above. A key that finds them all full tries a small overflow area: first a few
  random slots, and then the emptier of two buckets. If those are full too, the insertion fails.

The report has a summary, any failed insertions, probe histograms, the cost of the last insertions,
the occupancy of each level, and the routes of any keys that you choose.

## Running it

    stet build -o tmp/tablelab
    tmp/tablelab

That fills a million slots until a thousandth of them are left. Here's part of what it prints:

    THE LAST INSERTIONS
    probes for                    linear probing  double hashing  funnel hashing
    the last 100,000, on average         3,689.0            46.1           228.1
    the last 10,000, on average         33,208.3           238.8           375.8
    the last 1,000, on average         191,582.8           668.2           481.6
    the last 100, on average           212,926.5         1,031.1           519.5

| Option | What it sets | Default |
|-|-|-|
| `-n`, `--slots N` | The size of each table, up to 4294967295, since keys have 32 bits | 1000000 |
| `-e`, `--empty FRACTION` | How much is left empty, written like `1/1000`, `0.001` or `0.1%` | 1/1000 |
| `-s`, `--seed N` | The hash functions. The same options always give the same report | 1 |
| `-k`, `--key N` | A key whose routes to show. The keys are 1, 2, 3 and so on. It can be repeated | |

Some things to try:

    tmp/tablelab --empty 5%                       # with room to spare, the funnel is the slowest on average
    tmp/tablelab --empty 1/100000                 # with very little, its last keys are by far the cheapest
    tmp/tablelab --key 998998                     # follow double hashing's unluckiest key
    tmp/tablelab --slots 200 --empty 0 --key 200  # watch a funnel insertion fail

The default takes about a tenth of a second, and 100 million slots about 11 seconds. The three tables
need a little over 12 bytes of memory for each slot.

## What's proved

These hold for every run that finishes:

- Every method has exactly the slots that you asked for. The funnel's areas cover them with no gap
  or overlap, and no level is larger than the one above it.
- A funnel key goes past a level only if its bucket there is full. If it stops at a level, it takes
  the first empty slot of its own bucket.
- An insertion puts its key in one empty slot, or fails and changes nothing. No key is ever moved or
  overwritten.
- Linear probing finds the slot, and counts the probes, that a search of one slot at a time would.
- For each method, the placed and failed insertions add up to the number of keys. The histogram's
  counts add up to the placed ones, and a failure changes neither it, the placed keys' total cost
  nor the most expensive of them.

## What's only tested

- That the methods get the very same keys, and that the same options give the same report.
- Double hashing, the funnel's overflow and the funnel's probe counts, against plain versions that
  look at one slot at a time. The classic methods' means are also compared with theory.
- The hash functions, and that the funnel's sizes follow the paper's formulas (see NOTES.md).
- Routes, which come from looking the key up in the finished table. Each one is also checked, as
  it's made, never to pass an empty slot.
- The choice of a histogram's bin, the figures for the last insertions, and all of the printing.
- That the program doesn't panic.
