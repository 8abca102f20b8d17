part of lab

// The new key's search is shown, and it disturbs none of the earlier ones.
proof fn history_grows(
  before: Table,
  after: Table,
  history: [Insertion],
  key: Key,
  insertion: Insertion,
) {
  require before.is_result_of(history), key == history.size + 1
  require after.has_inserted(before, key, insertion)
  claim after.is_result_of(history + [insertion])
  claim after.slots().key_count()
    == before.slots().key_count() + if insertion.slot is none { 0 } else { 1 }

  slots.after_insertion(
    before.slots(),
    after.slots(),
    history,
    before.sequence(key),
    key,
    insertion,
  )
  prove every earlier: Key {
    if earlier < key {
      after.slots().shows_search(after.sequence(earlier), earlier, history[earlier - 1])
    }
  }
}

// The slots, the fraction and the seed decide every insertion, whatever else a trial keeps.
pub proof fn fair_trials_agree(one: Trial, other: Trial, experiment: Experiment) {
  require one.is_fair(experiment), other.is_fair(experiment), one.method == other.method
  claim one.tally.history == other.tally.history

  // Each key has the same slots to look at in both.
  prove every key: Key { one.table.sequence(key) == other.table.sequence(key) }

  histories_agree(
    one.table, one.tally.history, other.table, other.tally.history, one.tally.history.size,
  )
}

proof fn histories_agree(a: Table, of_a: [Insertion], b: Table, of_b: [Insertion], keys: Int) {
  require a.is_result_of(of_a), b.is_result_of(of_b)
  require every key: Key { a.sequence(key) == b.sequence(key) }
  require 0 <= keys <= min(of_a.size, of_b.size), keys <= experiment.max_slots
  decreases keys
  claim every index in 0..keys { of_a[index] == of_b[index] }

  if keys > 0 {
    histories_agree(a, of_a, b, of_b, keys - 1)
    stops_no_sooner(a, of_a, b, of_b, Key(keys))
    stops_no_sooner(b, of_b, a, of_a, Key(keys))
  }
}

// If the key stopped in `a` at a slot that it passed in `b`, an earlier key would be there in both.
proof fn stops_no_sooner(a: Table, of_a: [Insertion], b: Table, of_b: [Insertion], key: Key) {
  require a.is_result_of(of_a), b.is_result_of(of_b), a.sequence(key) == b.sequence(key)
  require key <= min(of_a.size, of_b.size), every index in 0..key - 1 { of_a[index] == of_b[index] }
  claim of_a[key - 1].passed() >= of_b[key - 1].passed()

  if of_a[key - 1].passed() < of_b[key - 1].passed() {
    slot = a.sequence(key)[of_a[key - 1].passed()]
    earlier = Key(b.slots().content(slot))
    prove of_b[earlier - 1].slot == slot
  }
}
