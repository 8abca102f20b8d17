// Adds up what one method's insertions cost. Failures are kept apart from the keys that were
// placed.
import ./slots { Insertion, Key }

const failures_to_name = 3

// The histogram's bins are 1, 2, 3 to 4, 5 to 8 and so on. The last has the costs up to 2^32.
pub const bin_count = 33

// Returns the lowest and the highest cost in the bin, which is how the report labels it.
pub fn bin_range(bin: Size) -> (Int, Int) {
  require bin < bin_count
  claim every probes: Int { is_in_bin(probes, bin) == (result.0 <= probes <= result.1) }

  ((1 << bin) / 2 + 1, 1 << bin)
}

spec fn is_in_bin(probes: Int, bin: Int) -> Bool {
  0 <= bin < bin_count and probes <= 1 << bin < 2 * probes
}

inline fn bin_of(probes: Size) -> Size {
  claim result < bin_count, every bin in 0..bin_count { is_in_bin(probes, bin) == (bin == result) }

  u32(probes - 1).bit_width()
}

pub data Total { keys: Size = 0, probes: Size = 0 }

pub data Worst { key: Key, probes: Size }

pub type Tally {
  pub readonly placed: Total = Total {},
  pub readonly histogram: [Size; bin_count] = [0; bin_count],
  pub readonly worst: Worst? = none,  // the first of the placed keys that cost the most
  pub readonly failed: Total = Total {},
  pub readonly first_failed: List<Key> = [],
  pub readonly history: ProofOnly<List<Insertion>> = proof_only([]),  // key 1's comes first
}
  claim @placed.is_total_of(placed_in(@history)), @failed.is_total_of(failed_in(@history))
  claim @placed.keys + @failed.keys == @history.size
  claim @histogram.sum() == @placed.keys
  claim every bin in 0..bin_count {
    @histogram[bin] == placed_in(@history).count(insertion => is_in_bin(insertion.probes, bin))
  }
  claim is_worst_in(@history, @worst)
  claim @first_failed.size == min(@failed.keys, failures_to_name)
  claim every earlier, key in @first_failed {
    key <= @history.size
      and @history[key - 1].slot is none
      and failed_in(@history[..key - 1]).size == earlier
  }

pub spec fn placed_in(insertions: [Insertion]) -> [Insertion] {
  insertions.filter(insertion => insertion.slot is not none)
}

pub spec fn failed_in(insertions: [Insertion]) -> [Insertion] {
  insertions.filter(insertion => insertion.slot is none)
}

pub spec fn Total.is_total_of(self, insertions: [Insertion]) -> Bool {
  @keys == insertions.size and @probes == insertions.sum(insertion => insertion.probes)
}

pub spec fn is_worst_in(history: [Insertion], worst: Worst?) -> Bool {
  Worst { key, probes } = worst else return every insertion in history { insertion.slot is none }
  key <= history.size
    and history[key - 1].slot is not none
    and history[key - 1].probes == probes
    and every index, other in history {
      other.slot is none or other.probes < probes or (other.probes == probes and key <= index + 1)
    }
}

pub fn Tally.new() -> Tally {
  claim result.history == []

  Tally {}
}

pub inline fn Tally.add(edit self, key: Key, insertion: Insertion) {
  proved require key == @history.size + 1
  claim @history == old @history + [insertion]

  @history = proof_only(@history + [insertion])
  probes = insertion.probes
  if insertion.slot is none {
    @failed.add(probes)
    if @first_failed.size < failures_to_name { @first_failed.push(key) }
    return
  }

  @placed.add(probes)
  @histogram[bin_of(probes)] += 1
  if probes > (@worst?.probes else 0) { @worst = Worst { key, probes } }
}

pub inline fn Total.add(edit self, probes: Size) {
  @keys += 1
  @probes += probes
}
