// What a student chooses, which is the same for every method.
import ./fraction { Fraction }

// A slot holds a 32-bit key, so there aren't enough different keys to fill a larger table.
pub const max_slots = 4_294_967_295

pub type SlotCount = Int where 1 <= it <= max_slots

// How many last keys to compare, which is --last. No run has more keys than the largest table has
// slots, so that many takes them all.
pub type LastCount = Int where 1 <= it <= max_slots

// How full a table is to be, which doesn't depend on the seed.
pub data Load { slots: SlotCount, empty: Fraction }

pub fn Load.spare_slots(self) -> Size { @empty.share_of(@slots) }

pub fn Load.key_count(self) -> Size { @slots - @spare_slots() }

// The number of keys that --last really compares, which is all of them if there are fewer.
pub fn Load.compared_keys(self, last_count: LastCount) -> Size { min(last_count, @key_count()) }

pub data Experiment { slots: SlotCount, empty: Fraction, seed: u64 }

pub fn Experiment.load(self) -> Load { Load { slots: @slots, empty: @empty } }

// The keys are the numbers from 1 to this one.
pub fn Experiment.key_count(self) -> Int {
  claim 1 <= result <= @slots

  // The slots that are left over are the fraction that was asked for, rounded down.
  spec spare = @slots - result
  claim spare * @empty.denominator <= @slots * @empty.numerator < (spare + 1) * @empty.denominator

  @load().key_count()
}
