// A row of bits, which is searched 64 at a time.

pub const word_size = 64

pub type Bits { words: List<u64> }

// Returns `size` clear bits, and enough more to fill the last word.
pub fn Bits.new(size: Size) -> Bits { Bits { words: List.filled(size.ceil_div(word_size), 0) } }

pub inline fn Bits.has(self, at: Size) -> Bool {
  (@words[at / word_size] >> (at % word_size)) & 1 == 1
}

pub inline fn Bits.set(edit self, at: Size) { @words[at / word_size] |= u64(1) << (at % word_size) }

pub inline fn Bits.is_word_full(self, word: Size) -> Bool { @words[word] == u64.max_value() }

// Returns the first clear bit in `from..to`.
pub inline fn Bits.first_clear(self, from: Size, to: Size) -> Size? {
  var at: Int = from
  while at < to {
    clear = ~@words[at / word_size] >> (at % word_size)
    if clear != 0 {
      found = at + clear.trailing_zeros()
      return if found < to { found } else { none }
    }

    at += word_size - at % word_size
  }

  none
}
