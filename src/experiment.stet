// What a student chooses, which is the same for every method.
import ./fraction { Fraction }

// A slot holds a 32-bit key, so there aren't enough different keys to fill a larger table.
pub const max_slots = 4_294_967_295

pub type SlotCount = Int where 1 <= it <= max_slots

// How many last keys to compare, which is --last. No run has more keys than the largest table has
// slots, so that many takes them all.
pub type LastCount = Int where 1 <= it <= max_slots

pub data Experiment { slots: SlotCount, empty: Fraction, seed: u64 }

// The keys are the numbers from 1 to this one.
pub fn Experiment.key_count(self) -> Int {
  claim 1 <= result <= @slots

  // The slots that are left over are the fraction that was asked for, rounded down.
  spec spare = @slots - result
  claim spare * @empty.denominator <= @slots * @empty.numerator < (spare + 1) * @empty.denominator

  @slots - @empty.share_of(@slots)
}
