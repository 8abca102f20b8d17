# Notes

## Open questions about the spec
None.

## Rules that must always hold
1. The comparison is fair: every method gets the same keys, in the same order, and exactly the number
   of slots that I asked for.
2. A funnel key goes down a level only when its bucket at the current level is full.
3. Once a key is in a slot, it's never moved or overwritten.
4. Every key is counted once, as placed or as failed. A failure is shown by itself, and is never
   mixed into a histogram or a mean.
5. A probe count is the number of slots that the textbook method would look at, whatever shortcuts
   the program takes.
6. The route that I'm shown is the one that the key really took.
7. The same options always print the same report.
8. Every run in a sweep is exactly the run that the same slots, fraction and seed give alone, and is
   counted once.
9. A method never wins a run in which it failed a key, and failed keys never enter a measured mean.
10. A sweep holds only one run's tables at a time.
11. The means in THE WINNER are those that a sweep of one run shows for the same slots, fraction, seed
    and `--last`.
12. Adding `--last` changes nothing else in a report.
13. THE WINNER names every method that failed a key, and no other, as unable to win.
14. A single run names the winner that a sweep of that one run credits, and is a tie exactly when that
    sweep credits nobody.
15. A sweep runs every fraction that I gave, in order, or refuses before it prints anything.

## Other rules
- **Decided: the funnel is the paper's whole construction,** with a small overflow area below the last
  level. The paper is Farach-Colton, Krapivin and Kuszmaul's "Optimal Bounds for Open Addressing
  Without Reordering" (2025). Nobody has yet checked the constants against a copy of it.
- **Decided: levels hold whole buckets, though a small table may then fail keys with room to spare.**
  What's left goes to the overflow, which can be larger than the paper allows. `--slots 100 --empty
  5%` fails a key with 959 of the first 10,000 seeds, and a table of 6 slots or fewer is all overflow.
- **Decided: `--slots` isn't limited by memory.** The largest size needs over 50 GB. If the system
  refuses the memory, the exit code is 102, but it may also grant it and kill the program later.
- **Decided: the keys are 1, 2, 3 and so on,** inserted in that order and scattered by a seeded hash.
- **Decided: `--empty 0` is allowed.** The funnel then often fails a few keys. A failed key isn't tried
  again, and the exit code is still 0.
- The number of slots left empty is rounded down, so there's always at least one key.
- A fraction is read exactly, or else refused. One with over 16 digits in a number is still accepted
  if its numerator and denominator are below 2^63.
- The funnel is laid out for a fraction of at most 1/8, as the paper assumes, and of at least one
  slot. The number of keys still follows the fraction that was asked for.
- A small table has fewer levels than the paper's formula gives, since its buckets run out. A tiny
  one has only the overflow, and one with a tiny overflow has no two-choice area.
- Double hashing only uses steps that share no factor with the table's size, so any size works.
- A slot that a key looks at twice, as it may in the overflow, counts as two probes.
- A key outside the ones inserted is refused before any work is done, with exit code 2, like any
  other bad option. A report that can't be written gives exit code 1, and `--help` that can't gives
  101.
- A sweep refuses, with exit code 2 and the option's name: a bad or blank fraction, which includes
  one with a space beside it, or one that begins with 0 and then another digit, though `--empty` takes
  that; `--empty` or `--key`; and `--runs` that would pass the largest seed, even if it's the
  default 10. `--runs` and `--csv` are refused without `--sweep`.
- `--sweep` and `--key` can be repeated. For any other option, only the last value is read.
- A sweep's means pool the placed keys of all its runs, and round half up to one decimal. A mean of no
  keys is `-`, or blank in the CSV. The best and worst runs are among those that placed a last key.
- The theory is the mean, over the last keys, of (1 + 1/d²)/2 for linear probing and 1/d for double
  hashing, where d is the fraction that's empty as the key arrives. It's `-` for the funnel, and if
  it's more than the number of slots. At a boundary it may go either way.
- Of the methods that failed no key in a run, the one with the lowest last-key mean wins it, compared
  before rounding. If two of them share the lowest, nobody wins. "Most wins" is `tie` unless one
  method has more than each of the others.
- With `--last`, a single run's report has THE WINNER, straight after THE LAST INSERTIONS.
- If keys in a sweep tie for the most probes, the lowest seed is shown, and then the lowest key.
- A sweep prints each fraction's results as soon as it has them, and stops at the first that can't be
  written, with exit code 1.
