// Keeps what the last insertions cost: the very last one by one, and the last 10, 100, 1,000 and so
// on as totals.
import ./slots { Insertion, Key }
import ./tally { Total }

const keys_to_list = 10

// What the last `length` keys cost, leaving out any of them that failed.
pub data Stretch { length: Size, placed: Total = Total {} }

pub type Ending {
  last_key: Size,
  pub readonly stretches: List<Stretch>,  // longest first
  pub readonly insertions: List<(Key, Insertion)> = [],
}

pub fn Ending.new(last_key: Size) -> Ending {
  var stretches = List<Stretch>(), length = keys_to_list
  while length < last_key {
    stretches.insert(0, Stretch { length })
    length *= 10
  }

  Ending { last_key, stretches }
}

pub inline fn Ending.add(edit self, key: Key, insertion: Insertion) {
  keys_to_come = @last_key - key
  if keys_to_come < keys_to_list { @insertions.push((key, insertion)) }
  if insertion.slot is none { return }

  for edit stretch in @stretches {
    if keys_to_come >= stretch.length { break }
    stretch.placed.add(insertion.probes)
  }
}
