// Keeps what the last insertions cost: the very last one by one, and the last 10, 100, 1,000 and so
// on as totals. If there's a `last_count`, there's one more total, for that many keys.
import ./experiment { LastCount }
import ./slots { Insertion, Key }
import ./tally { Total, placed_in }

const keys_to_list = 10

// What the last `length` keys cost, leaving out any of them that failed.
pub data Stretch { length: Size, placed: Total = Total {} }

pub type Ending {
  pub readonly key_count: Size,
  pub readonly stretches: List<Stretch>,  // longest first
  pub readonly last_count: LastCount?,
  pub readonly last_placed: Total = Total {},  // of the last `last_count` keys, or all if fewer
  pub readonly insertions: List<(Key, Insertion)> = [],
  pub readonly history: ProofOnly<List<Insertion>> = proof_only([]),  // key 1's comes first
}
  claim @history.size <= @key_count
  claim are_longest_first(@stretches)
  claim every stretch in @stretches {
    stretch.length < @key_count
      and stretch.placed.is_total_of(placed_in(last_of(@history, @key_count, stretch.length)))
  }
  claim match @last_count {
    some(last_count) =>
      @last_placed.is_total_of(placed_in(last_of(@history, @key_count, last_count)))
    none => @last_placed == Total {}
  }
  claim @insertions.size == last_of(@history, @key_count, keys_to_list).size
  claim every index, (key, insertion) in @insertions {
    key == @history.size - @insertions.size + index + 1 and insertion == @history[key - 1]
  }

// The insertions so far that will be among the last `length`, once all the keys are in.
spec fn last_of(history: [Insertion], key_count: Int, length: Int) -> [Insertion] {
  history[min(max(key_count - length, 0), history.size)..]
}

spec fn are_longest_first(stretches: [Stretch]) -> Bool {
  every index, stretch in stretches {
    every later in index + 1..stretches.size { stretches[later].length < stretch.length }
  }
}

pub fn Ending.new(key_count: Size, last_count: LastCount?) -> Ending {
  claim result.key_count == key_count and result.history == []
  claim result.last_count == last_count

  var stretches = List<Stretch>(), length = keys_to_list
  while length < key_count {
    stretches.insert(0, Stretch { length })
    length *= 10
  }

  Ending { key_count, stretches, last_count }
}

pub inline fn Ending.add(edit self, key: Key, insertion: Insertion) {
  proved require key == @history.size + 1 and key <= @key_count
  claim @history == old @history + [insertion] and @key_count == old @key_count
  claim @last_count == old @last_count

  @history = proof_only(@history + [insertion])
  keys_to_come = @key_count - key
  if keys_to_come < keys_to_list { @insertions.push((key, insertion)) }
  if insertion.slot is none { return }

  if @last_count is some(last_count) and keys_to_come < last_count {
    @last_placed.add(insertion.probes)
  }

  for edit stretch in @stretches {
    if keys_to_come >= stretch.length { break }
    stretch.placed.add(insertion.probes)
  }
}
