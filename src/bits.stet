// A row of bits, which is searched 64 at a time.

pub const word_size = 64

pub type Bits { words: List<u64> }

pub spec fn Bits.capacity(self) -> Int { @words.size * word_size }

pub spec fn Bits.is_set(self, at: Int) -> Bool {
  0 <= at < @capacity() and has_bit(@words[at / word_size], at % word_size)
}

spec fn has_bit(word: u64, bit: Int) -> Bool { 0 <= bit < 64 and (word >> bit) & 1 == 1 }

// Returns `size` clear bits, and enough more to fill the last word.
pub fn Bits.new(size: Size) -> Bits {
  claim result.capacity() >= size
  claim every at: Int { not result.is_set(at) }

  Bits { words: List.filled(size.ceil_div(word_size), 0) }
}

pub inline fn Bits.has(self, at: Size) -> Bool {
  claim result == @is_set(at)

  (@words[at / word_size] >> (at % word_size)) & 1 == 1
}

pub inline fn Bits.set(edit self, at: Size) {
  claim @capacity() == (old self).capacity()
  claim every other: Int { @is_set(other) == (other == at or (old self).is_set(other)) }

  @words[at / word_size] = with_bit(@words[at / word_size], at % word_size)
}

pub inline fn Bits.is_word_full(self, word: Size) -> Bool {
  claim if result {
    every at: Int {
      if at >= 0 and at / word_size == word { @is_set(at) }
    }
  }

  first_clear_bit(@words[word], 0) is none
}

// Returns the first clear bit in `from..to`.
pub inline fn Bits.first_clear(self, from: Size, to: Size) -> Size? {
  claim if result is some(found) { from <= found < to and not @is_set(found) }
  claim every earlier in from..(result else to) { @is_set(earlier) }

  var at: Int = from
  while at < to {
    invariant from <= at and every earlier in from..at { @is_set(earlier) }

    word_start = at - at % word_size
    if first_clear_bit(@words[at / word_size], at % word_size) is some(bit) {
      return if word_start + bit < to { word_start + bit } else { none }
    }

    at = word_start + word_size
  }

  none
}

inline fn with_bit(word: u64, bit: Size) -> u64 {
  require bit < word_size
  claim every other in 0..64 {
    has_bit(result, other) == (other == bit or has_bit(word, other))
  } by bits

  word | (u64(1) << bit)
}

inline fn first_clear_bit(word: u64, from: Size) -> Size? {
  require from < word_size
  claim if result is some(bit) { from <= bit < 64 and not has_bit(word, bit) } by bits
  claim every bit in 0..64 {
    if from <= bit < (result else 64) { has_bit(word, bit) }
  } by bits

  clear = ~word >> from
  if clear == 0 { none } else { from + clear.trailing_zeros() }
}
