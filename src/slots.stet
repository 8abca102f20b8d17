// The slots of a hash table. All three methods keep their keys in one of these.
//
// Filling a table with linear probing can take a trillion probes, so they're counted without being
// made one by one: a bit for each slot says whether it's taken, and a bit for each word of those
// says whether all 64 are.
import ./bits { Bits, word_size }

part proofs/slots

pub type Key = u32 where it != vacant

const vacant: u32 = 0

// How an insertion ended. A probe is a look at one slot, and `slot` is none if the key found no
// room.
pub data Insertion { probes: Size, slot: Size? }

// The number of slots that the key found taken.
pub spec fn Insertion.passed(self) -> Int {
  if @slot is none { @probes } else { @probes - 1 }
}

// Whether the key went into the last slot that it looked at, or else failed after looking at all.
pub spec fn Insertion.fits(self, sequence: [Int]) -> Bool {
  slot = @slot else return @probes == sequence.size
  1 <= @probes <= sequence.size and slot == sequence[@probes - 1]
}

pub type Slots { keys: List<u32>, taken: Bits, full_words: Bits }
  claim every slot: Int {
    @taken.is_set(slot) == (0 <= slot < @keys.size and @keys[slot] != vacant)
  }
  claim every slot in 0..@keys.size {
    if @full_words.is_set(slot / word_size) { @taken.is_set(slot) }
  }

  // A key never moves, and is never overwritten.
  claim every method { @keeps_keys_of(old self) }

// Whether the slot exists and holds a key.
pub spec fn Slots.is_taken(self, slot: Int) -> Bool { @content(slot) != vacant }

// The key in the slot, or 0 if there is none.
pub spec fn Slots.content(self, slot: Int) -> u32 {
  if 0 <= slot < @keys.size { @keys[slot] } else { vacant }
}

pub spec fn Slots.keeps_keys_of(self, before: Slots) -> Bool {
  @keys.size == before.keys.size and every slot in 0..@keys.size {
    if before.is_taken(slot) { @keys[slot] == before.keys[slot] }
  }
}

// Whether the only change since `before` is that the key went into the slot, which was empty. If
// there's no slot, nothing has changed.
pub spec fn Slots.has_gained(self, before: Slots, slot: Size?, key: Key) -> Bool {
  @keys.size == before.keys.size
    and (if slot is some(new) { new < @keys.size and not before.is_taken(new) } else { true })
    and every other in 0..@keys.size {
      @keys[other] == if slot == other { key } else { before.keys[other] }
    }
}

// Whether looking at the slots in `sequence` one at a time, until one is empty, would end in this
// way.
pub spec fn Slots.is_search(self, sequence: [Int], insertion: Insertion) -> Bool {
  insertion.fits(sequence)
    and (if insertion.slot is some(slot) { not @is_taken(slot) } else { true })
    and every probe in 0..insertion.passed() { @is_taken(sequence[probe]) }
}

// Whether the key's search can still be seen: it's in the slot where it stopped, and every slot
// that it passed holds an earlier key.
pub spec fn Slots.shows_search(self, sequence: [Int], key: Key, insertion: Insertion) -> Bool {
  insertion.fits(sequence)
    and (if insertion.slot is some(slot) { @content(slot) == key } else { true })
    and every probe in 0..insertion.passed() { vacant < @content(sequence[probe]) < key }
}

// Whether every key here was put in its slot by its own insertion. Key 1's is first in `history`.
pub spec fn Slots.holds_only(self, history: [Insertion]) -> Bool {
  every slot, key in @keys {
    key == vacant or (key <= history.size and history[key - 1].slot == slot)
  }
}

pub spec fn Slots.key_count(self) -> Int { @keys.count(key => key != vacant) }

pub fn Slots.new(size: Size) -> Slots {
  claim result.size() == size
  claim every slot: Int { not result.is_taken(slot) }
  claim result.holds_only([]) and result.key_count() == 0

  Slots {
    keys: List.filled(size, vacant),
    taken: Bits.new(size),
    full_words: Bits.new(size.ceil_div(word_size)),
  }
}

pub fn Slots.size(self) -> Size { @keys.size }

pub fn Slots.key_at(self, slot: Size) -> Key? { Key.of(@keys[slot]) }

pub fn Slots.count_keys(self, from: Size, to: Size) -> Size {
  @keys[from..to].count(key => key != vacant)
}

pub inline fn Slots.is_empty(self, slot: Size) -> Bool {
  claim result == not @is_taken(slot)

  not @taken.has(slot)
}

// Returns the first empty slot in `from..to`.
pub inline fn Slots.first_empty(self, from: Size, to: Size) -> Size? {
  require to <= @size()
  claim if result is some(slot) { from <= slot < to and not @is_taken(slot) }
  claim every slot in from..(result else to) { @is_taken(slot) }

  near = min(to, from + word_size)
  if @taken.first_clear(from, near) is some(slot) { return slot }
  if near == to { return none }

  word = try @full_words.first_clear(near / word_size, to.ceil_div(word_size))
  @taken.first_clear(max(near, word * word_size), to)
}

pub inline fn Slots.put(edit self, slot: Size, key: Key) {
  proved require not @is_taken(slot)
  claim @has_gained(old self, slot, key)

  @keys[slot] = key
  @taken.set(slot)
  if @taken.is_word_full(slot / word_size) { @full_words.set(slot / word_size) }
}
