# Notes

## Rules that must always hold
1. The comparison is fair: every method gets the same keys, in the same order, and exactly the number
   of slots that I asked for.
2. A funnel key goes down a level only when its bucket at the current level is full.
3. Once a key is in a slot, it's never moved or overwritten.
4. Every key is counted once, as placed or as failed. A failure is shown by itself, and never enters a
   histogram or a measured mean. A method never wins a run in which it failed a key, and THE WINNER
   names every such method, and no other, as unable to win.
5. A probe count is the number of slots that the textbook method would look at, whatever shortcuts
   the program takes.
6. The route that I'm shown is the one that the key really took.
7. The same options always print the same report.
8. A run is exactly the same alone as in a sweep, which counts it once. So with the same slots,
   fraction, seed and `--last`, THE WINNER has the means and the winner of a sweep of that one run,
   and is a tie exactly when that sweep credits nobody.
9. A sweep holds only one run's tables at a time.
10. A sweep runs every fraction that I gave, in order, or refuses before it prints anything.
11. Adding `--last` changes nothing else in a report.

## Other rules

### The tables
- **Decided: the funnel is the paper's whole construction,** with its overflow area. The paper is
  Farach-Colton, Krapivin and Kuszmaul's "Optimal Bounds for Open Addressing Without Reordering"
  (2025). Nobody has yet checked the constants against a copy of it.
- **Decided: levels hold whole buckets, though a small table may then fail keys with room to spare.**
  `--slots 100 --empty 5%` fails a key with 959 of the first 10,000 seeds. A small table's buckets run
  out before it has as many levels as the paper's formula gives. What's left goes to the overflow,
  which can be larger than the paper allows. A tiny overflow has no two-choice area, and a table of 6
  slots or fewer is all overflow.
- **Decided: `--empty 0` is allowed.** The funnel then often fails a few keys. A failed key isn't tried
  again, and the exit code is still 0.
- The funnel is laid out for a fraction of at most 1/8, as the paper assumes, and of at least one
  slot. The number of keys still follows the fraction that was asked for.
- Double hashing only uses steps that share no factor with the table's size, so any size works.
- A slot that a key looks at twice, as it may in the overflow, counts as two probes.

### Options and exit codes
- **Decided: `--slots` isn't limited by memory.** The largest size needs over 50 GB. If the system
  refuses the memory, the exit code is 102, but it may also grant it and kill the program later.
- A fraction is read exactly, or else refused. One with over 16 digits in a number is still accepted
  if its numerator and denominator are below 2^63. The one for `--empty` may begin with any zeros.
- If an option other than `--sweep` or `--key` is repeated, only its last value is read.
- A bad option is refused before any work is done, with exit code 2 and the option's name. That
  includes a `--key` that wouldn't be inserted, a fraction that's blank or has a space beside it,
  `--runs` or `--csv` without `--sweep`, and runs that would pass the largest seed, even the default 10.
- A report that can't be written gives exit code 1, and `--help` that can't gives 101. A sweep prints
  each fraction's results as soon as it has them, and stops at the first that can't be written.

### The reports
- THE WINNER comes straight after THE LAST INSERTIONS.
- A sweep's best and worst runs are among those that placed a last key.
- A theory that's on a boundary, for rounding or for being shown, may go either way.
- If keys in a sweep tie for the most probes, the lowest seed is shown, and then the lowest key.
- "Most wins" is `tie` if two methods share the most.
