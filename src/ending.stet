// Keeps what the last insertions cost: the very last one by one, and the last 10, 100, 1,000 and so
// on as totals. There's one more total, for a number of keys that the caller chooses.
import ./slots { Insertion, Key }
import ./tally { Total, placed_in }

const keys_to_list = 10

// What the last `length` keys cost, leaving out any of them that failed.
pub data Stretch { length: Size, placed: Total = Total {} }

pub type Ending {
  pub readonly last_key: Size,
  pub readonly stretches: List<Stretch>,  // longest first
  pub readonly chosen: Stretch,           // has all the keys, if there are fewer than its length
  pub readonly insertions: List<(Key, Insertion)> = [],
  pub readonly history: ProofOnly<List<Insertion>> = proof_only([]),  // key 1's comes first
}
  claim @history.size <= @last_key
  claim are_longest_first(@stretches)
  claim every stretch in @stretches {
    stretch.length < @last_key
      and stretch.placed.is_total_of(placed_in(last_of(@history, @last_key, stretch.length)))
  }
  claim @chosen.placed.is_total_of(placed_in(last_of(@history, @last_key, @chosen.length)))
  claim @insertions.size == last_of(@history, @last_key, keys_to_list).size
  claim every index, (key, insertion) in @insertions {
    key == @history.size - @insertions.size + index + 1 and insertion == @history[key - 1]
  }

// The insertions so far that will be among the last `length`, once `last_key` is in.
spec fn last_of(history: [Insertion], last_key: Int, length: Int) -> [Insertion] {
  history[min(max(last_key - length, 0), history.size)..]
}

spec fn are_longest_first(stretches: [Stretch]) -> Bool {
  every index, stretch in stretches {
    every later in index + 1..stretches.size { stretches[later].length < stretch.length }
  }
}

pub fn Ending.new(last_key: Size, chosen_length: Size = 0) -> Ending {
  claim result.last_key == last_key and result.history == []
  claim result.chosen.length == chosen_length

  var stretches = List<Stretch>(), length = keys_to_list
  while length < last_key {
    stretches.insert(0, Stretch { length })
    length *= 10
  }

  Ending { last_key, stretches, chosen: Stretch { length: chosen_length } }
}

pub inline fn Ending.add(edit self, key: Key, insertion: Insertion) {
  proved require key == @history.size + 1 and key <= @last_key
  claim @history == old @history + [insertion] and @last_key == old @last_key
  claim @chosen.length == old @chosen.length

  @history = proof_only(@history + [insertion])
  keys_to_come = @last_key - key
  if keys_to_come < keys_to_list { @insertions.push((key, insertion)) }
  if insertion.slot is none { return }

  if keys_to_come < @chosen.length { @chosen.placed.add(insertion.probes) }
  for edit stretch in @stretches {
    if keys_to_come >= stretch.length { break }
    stretch.placed.add(insertion.probes)
  }
}
