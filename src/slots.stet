// The slots of a hash table. All three methods keep their keys in one of these.
//
// Filling a table with linear probing can take a trillion probes, so they're counted without being
// made one by one: a bit for each slot says whether it's taken, and a bit for each word of those
// says whether all 64 are.
import ./bits { Bits, word_size }

pub type Key = u32 where it != vacant

const vacant: u32 = 0

// How an insertion ended. A probe is a look at one slot, and `slot` is none if the key found no
// room.
pub data Insertion { probes: Size, slot: Size? }

pub type Slots { keys: List<u32>, taken: Bits, full_words: Bits }

pub fn Slots.new(size: Size) -> Slots {
  Slots {
    keys: List.filled(size, vacant),
    taken: Bits.new(size),
    full_words: Bits.new(size.ceil_div(word_size)),
  }
}

pub fn Slots.size(self) -> Size { @keys.size }

pub fn Slots.key_at(self, slot: Size) -> Key? { Key.of(@keys[slot]) }

pub fn Slots.count_keys(self, from: Size, to: Size) -> Size {
  @keys[from..to].count(key => key != vacant)
}

pub inline fn Slots.is_empty(self, slot: Size) -> Bool { not @taken.has(slot) }

// Returns the first empty slot in `from..to`.
pub inline fn Slots.first_empty(self, from: Size, to: Size) -> Size? {
  near = min(to, from + word_size)
  if @taken.first_clear(from, near) is some(slot) { return slot }
  if near == to { return none }

  word = try @full_words.first_clear(near / word_size, to.ceil_div(word_size))
  @taken.first_clear(max(near, word * word_size), to)
}

pub inline fn Slots.put(edit self, slot: Size, key: Key) {
  require @is_empty(slot)

  @keys[slot] = key
  @taken.set(slot)
  if @taken.is_word_full(slot / word_size) { @full_words.set(slot / word_size) }
}
