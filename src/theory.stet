// What the classic formulas predict for the last keys. They're for large tables, and overstate
// linear probing in nearly full ones, and double hashing too when very few slots are spare.
import ./experiment { SlotCount }
import ./lab { Method }
import ./means { Mean }

// The mean for the last `compared_keys` of the keys 1 to `keys`. Returns none for the funnel, and
// for a mean that's more than the number of slots, since no key could take that many probes.
pub fn predict(method: Method, slots: SlotCount, keys: Size, compared_keys: Size) -> Mean? {
  require 1 <= compared_keys <= keys <= slots

  var sum = 0.0
  for key in keys - compared_keys + 1..=keys {
    inverse = F64(slots) / F64(slots - key + 1)  // of the fraction that's empty as the key arrives
    sum += match method {
      :linear => (1.0 + inverse * inverse) / 2.0
      :double => inverse
      :funnel => return none
    }
  }

  mean = sum / F64(compared_keys)
  if mean > F64(slots) { return none }
  Mean { tenths: (10.0 * mean).round().to_int() else panic("the mean is at most the table's size") }
}
