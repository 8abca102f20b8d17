# Notes

## Open questions about the spec
- **Which funnel?** SPEC.md speaks only of small buckets in shrinking levels. This is the whole
  construction of Farach-Colton, Krapivin and Kuszmaul ("Optimal Bounds for Open Addressing Without
  Reordering", 2025), with its constants, so a small overflow area lies below the last level.
  Nobody has yet checked those constants against a copy of the paper.
- **May the funnel fail a key while there's room to spare?** It does when few slots are spare. The
  levels hold whole buckets, and what's left goes to the overflow, which can then be larger than the
  paper allows. `--slots 100 --empty 5%` has 10 slots there in place of 3, and fails a key with about
  one seed in nine, including the default. A table of 6 slots or fewer is all overflow, and can fail
  when it's half empty. A short last bucket would make this rarer, but the paper has none.
- **Should `--slots` be limited by the machine's memory?** It isn't. The largest size needs over 50
  GB. If the system refuses the memory, the exit code is 102, but it may also grant it and kill the
  program later, with no report. A lower limit would turn away runs that fit on a larger machine.
- **Where do the keys come from?** They're the numbers 1, 2, 3 and so on, inserted in that order and
  scattered by a seeded hash. Students can't supply keys of their own.
- **May the fraction left empty be 0?** Yes. The funnel then often fails a few keys, which is
  worth seeing. A failed key isn't tried again, and the exit code is still 0.

## Rules that must always hold
1. The comparison is fair: every method gets the same keys, in the same order, and exactly the number
   of slots that I asked for.
2. A funnel key goes down a level only when its bucket at the current level is full.
3. Once a key is in a slot, it's never moved or overwritten.
4. Every key is counted once, as placed or as failed. A failure is shown by itself, and is never
   mixed into a histogram or a mean.
5. A probe count is the number of slots that the textbook method would look at, whatever shortcuts
   the program takes.
6. The route that I'm shown is the one that the key really took.
7. The same options always print the same report.

## Other rules
- The number of slots left empty is rounded down, so there's always at least one key.
- A fraction is read exactly, or else refused. One with over 16 digits in a number is still accepted
  if its numerator and denominator are below 2^63.
- The funnel is laid out for a fraction of at most 1/8, as the paper assumes, and of at least one
  slot. The number of keys still follows the fraction that was asked for.
- A small table has fewer levels than the paper's formula gives, since its buckets run out. A tiny
  one has only the overflow, and one with a tiny overflow has no two-choice area.
- Double hashing only uses steps that share no factor with the table's size, so any size works.
- A slot that a key looks at twice, as it may in the overflow, counts as two probes.
- A key outside the ones inserted is refused before any work is done, with exit code 2, like any
  other bad option. A report that can't be written gives exit code 1, and `--help` that can't gives
  101.
