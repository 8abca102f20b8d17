// Adds up what one method's insertions cost. Failures are kept apart from the keys that were
// placed.
import ./slots { Insertion, Key }

const failures_to_name = 3

// The histogram's bins are 1, 2, 3 to 4, 5 to 8 and so on. The last has the costs up to 2^32.
pub const bin_count = 33

pub fn bin_range(bin: Size) -> (Int, Int) { ((1 << bin) / 2 + 1, 1 << bin) }

inline fn bin_of(probes: Size) -> Size { u32(probes - 1).bit_width() }

pub data Total { keys: Size = 0, probes: Size = 0 }

pub data Worst { key: Key, probes: Size }

pub type Tally {
  pub readonly placed: Total = Total {},
  pub readonly histogram: [Size; bin_count] = [0; bin_count],
  pub readonly worst: Worst? = none,  // the first of the placed keys that cost the most
  pub readonly failed: Total = Total {},
  pub readonly first_failed: List<Key> = [],
}
  claim @histogram.sum() == @placed.keys

pub fn Tally.new() -> Tally { Tally {} }

pub inline fn Tally.add(edit self, key: Key, insertion: Insertion) {
  claim if insertion.slot is none {
    @failed.has_counted(old @failed, insertion)
      and @placed == old @placed
      and @histogram == old @histogram
      and @worst == old @worst
  } else {
    @placed.has_counted(old @placed, insertion) and @failed == old @failed
  }

  probes = insertion.probes
  if insertion.slot is none {
    @failed.add(probes)
    if @first_failed.size < failures_to_name { @first_failed.push(key) }
    return
  }

  @placed.add(probes)
  @histogram[bin_of(probes)] += 1
  if probes > (@worst?.probes else 0) { @worst = Worst { key, probes } }
}

spec fn Total.has_counted(self, before: Total, insertion: Insertion) -> Bool {
  @keys == before.keys + 1 and @probes == before.probes + insertion.probes
}

pub inline fn Total.add(edit self, probes: Size) {
  @keys += 1
  @probes += probes
}
