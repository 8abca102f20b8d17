// Linear probing and double hashing. Each starts at the key's home slot, and steps around the table
// until it finds an empty one. They differ only in the length of a step.
import ./divisors { are_factors_of, prime_factors }
import ./experiment { SlotCount }
import ./hashing { Hasher }
import ./slots { Insertion, Key, Slots }
import ./textbook

pub type Probing = linear | double

pub type Classic {
  pub readonly probing: Probing,
  pub readonly hasher: Hasher,
  size_factors: List<u32>,  // the primes that divide the number of slots
  pub readonly slots: Slots,
}
  claim @slots.size() > 0, are_factors_of(@size_factors, @slots.size())

pub fn Classic.new(probing: Probing, size: SlotCount, hasher: Hasher) -> Classic {
  claim result.slots.size() == size

  Classic { probing, hasher, size_factors: prime_factors(size), slots: Slots.new(size) }
}

pub inline fn Classic.home(self, key: Key) -> Size {
  claim never panics
  claim result == @hasher.choice(key, 0, @slots.size())

  @hasher.choose(key, 0, @slots.size())
}

// A step that shared a factor with the table's size would miss some slots, so it's drawn again.
pub fn Classic.step(self, key: Key) -> Size {
  claim result == @textbook_step(key) and result <= @slots.size()

  if @probing is :linear { return 1 }

  var draw = 1
  loop {
    invariant textbook.double_step(@hasher, key, @slots.size(), draw) == @textbook_step(key)

    step = 1 + @hasher.choose(key, draw, @slots.size())
    proof divisors.factors_decide_coprime(@size_factors, step, @slots.size())
    if @size_factors.all(factor => u32(step) % factor != 0) { return step }
    draw += 1
  }
}

pub spec fn Classic.textbook_step(self, key: Key) -> Int {
  if @probing is :linear { 1 } else { textbook.double_step(@hasher, key, @slots.size(), 1) }
}

pub spec fn Classic.sequence(self, key: Key) -> [Int] {
  size = @slots.size()
  textbook.classic_sequence(@hasher.choice(key, 0, size), @textbook_step(key), size)
}

pub inline fn Classic.insert(edit self, key: Key) -> Insertion {
  claim @slots.has_gained(old @slots, result.slot, key)
  claim (old @slots).is_search(@sequence(key), result)

  // This fails only if the table is completely full.
  claim if result.slot is none {
    every slot in 0..@slots.size() { @slots.is_taken(slot) }
  }

  insertion = match @probing {
    :linear => @probe_linearly(key)
    :double => @probe_by_steps(key)
  }

  proof textbook.coprime_step_reaches_every_slot(@home(key), @textbook_step(key), @slots.size())
  if insertion.slot is some(slot) { @slots.put(slot, key) }
  insertion
}

inline fn Classic.probe_linearly(self, key: Key) -> Insertion {
  claim if @probing is :linear { @slots.is_search(@sequence(key), result) }

  (home, size) = (@home(key), @slots.size())
  if @slots.first_empty(home, size) is some(slot) {
    return Insertion { probes: slot - home + 1, slot }
  }

  slot = @slots.first_empty(0, home) else return Insertion { probes: size, slot: none }
  Insertion { probes: size - home + slot + 1, slot }
}

inline fn Classic.probe_by_steps(self, key: Key) -> Insertion {
  claim @slots.is_search(@sequence(key), result)

  var slot = @home(key)
  if @slots.is_empty(slot) { return Insertion { probes: 1, slot } }

  (step, size) = (@step(key), @slots.size())
  for probes in 2..=size {
    invariant slot == @sequence(key)[probes - 2]
    invariant every passed in 0..probes - 1 { @slots.is_taken(@sequence(key)[passed]) }

    proof textbook.next_slot(@home(key), step, size, probes - 1)
    slot = if slot + step < size { slot + step } else { slot + step - size }
    if @slots.is_empty(slot) { return Insertion { probes, slot } }
  }

  Insertion { probes: size, slot: none }
}
