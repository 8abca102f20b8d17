// A family of hash functions, which gives each key as many independent random choices as it needs.
import ./slots { Key }

// The number of hash functions in the family.
pub const draw_count = 1 << 32

pub type Hasher { salt: u64 }

pub fn Hasher.new(seed: u64) -> Hasher { Hasher { salt: mix(seed) } }

// Returns the key's choice from `0..count`. Each `draw` is a different hash function.
pub inline fn Hasher.choose(self, key: Key, draw: Size, count: Size) -> Size {
  require count > 0 and draw < draw_count
  claim result < count
  claim never panics

  position = (u64(u32(draw)) << 32) | u64(key)
  Int(mix(@salt +% position *% golden_ratio).mul_high(u64(count)))
}

// What `choose` returns, for claims, which need an answer even where it would panic.
pub spec fn Hasher.choice(self, key: Key, draw: Int, count: Int) -> Int {
  if 0 <= draw < draw_count and 0 < count <= 1 << 56 { @choose(key, draw, count) } else { 0 }
}

// These constants are SplitMix64's.
const golden_ratio: u64 = 0x9e37_79b9_7f4a_7c15

inline fn mix(input: u64) -> u64 {
  var bits = input
  bits = (bits ^ (bits >> 30)) *% 0xbf58_476d_1ce4_e5b9
  bits = (bits ^ (bits >> 27)) *% 0x94d0_49bb_1331_11eb
  bits ^ (bits >> 31)
}
