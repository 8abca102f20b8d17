part of slots

// What the slots show once the next key has been inserted.
pub proof fn after_insertion(
  before: Slots,
  after: Slots,
  history: [Insertion],
  sequence: [Int],
  key: Key,
  insertion: Insertion,
) {
  require before.holds_only(history), key == history.size + 1
  require before.is_search(sequence, insertion), after.has_gained(before, insertion.slot, key)
  claim after.holds_only(history + [insertion]), after.shows_search(sequence, key, insertion)
  claim after.key_count() == before.key_count() + if insertion.slot is none { 0 } else { 1 }
}

pub proof fn full_count(slots: Slots) {
  claim if every slot in 0..slots.size() { slots.is_taken(slot) } {
    slots.key_count() == slots.size()
  }
}
