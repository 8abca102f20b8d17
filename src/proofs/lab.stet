part of lab

// The new key's search is shown, and it disturbs none of the earlier ones.
proof fn history_grows(
  before: Table,
  after: Table,
  history: [Insertion],
  key: Key,
  insertion: Insertion,
) {
  require before.is_result_of(history), key == history.size + 1
  require after.has_inserted(before, key, insertion)
  claim after.is_result_of(history + [insertion])
  claim after.slots().key_count()
    == before.slots().key_count() + if insertion.slot is none { 0 } else { 1 }

  slots.after_insertion(
    before.slots(),
    after.slots(),
    history,
    before.sequence(key),
    key,
    insertion,
  )
  prove every earlier: Key {
    if earlier < key {
      after.slots().shows_search(after.sequence(earlier), earlier, history[earlier - 1])
    }
  }
}
