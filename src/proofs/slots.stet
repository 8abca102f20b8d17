part of slots

// What the slots show once the next key has been inserted.
pub proof fn after_insertion(
  before: Slots,
  after: Slots,
  history: [Insertion],
  sequence: [Int],
  key: Key,
  insertion: Insertion,
) {
  require before.holds_only(history), key == history.size + 1
  require before.is_search(sequence, insertion), after.has_gained(before, insertion.slot, key)
  claim after.holds_only(history + [insertion]), after.shows_search(sequence, key, insertion)
  claim after.key_count() == before.key_count() + if insertion.slot is none { 0 } else { 1 }

  if insertion.slot is some(slot) {
    prove after.keys == before.keys.with_item_at(slot, key)
  } else {
    prove after.keys == before.keys
  }
}

pub proof fn search_stays_shown(
  before: Slots,
  after: Slots,
  sequence: [Int],
  key: Key,
  insertion: Insertion,
) {
  require before.shows_search(sequence, key, insertion), after.keeps_keys_of(before)
  claim after.shows_search(sequence, key, insertion)
}

pub proof fn full_count(slots: Slots) {
  claim if every slot in 0..slots.size() { slots.is_taken(slot) } {
    slots.key_count() == slots.size()
  }
}
