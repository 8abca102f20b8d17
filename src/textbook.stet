// Lists the slots that each method's textbook version would have a key look at, in order. Only
// claims use this, so it's written to be obvious, and it shares no code with the tables but the
// hash functions and the funnel's layout.
import ./divisors { are_coprime }
import ./hashing { Hasher, draw_count }
import ./layout { Area, Layout }
import ./slots { Key }

// Linear probing's sequence if the step is 1, and otherwise double hashing's.
pub spec fn classic_sequence(home: Int, step: Int, size: Int) -> [Int] {
  range_list(0, size).map(probe => (home + probe * step) % size)
}

// The first of the key's choices, from `draw` on, that shares no factor with the table's size.
pub spec fn double_step(hasher: Hasher, key: Key, size: Int, draw: Int) -> Int {
  decreases draw_count - draw
  claim result >= 1 and are_coprime(result, size)

  if draw >= draw_count { return 1 }  // There are no more hash functions, and the real code panics.
  step = 1 + hasher.choice(key, draw, size)
  if are_coprime(step, size) { step } else { double_step(hasher, key, size, draw + 1) }
}

pub spec fn funnel_sequence(layout: Layout, hasher: Hasher, key: Key) -> [Int] {
  slots_above(layout, hasher, key, layout.levels.size + 2)
}

// The part of a funnel's sequence that comes before an area, which is a position in `Layout.areas`.
pub spec fn slots_above(layout: Layout, hasher: Hasher, key: Key, area: Int) -> [Int] {
  if area <= 0 { return [] }
  slots_above(layout, hasher, key, area - 1) + slots_in(layout, hasher, key, area - 1)
}

// The part that's in the area. Every choice has a hash function of its own.
pub spec fn slots_in(layout: Layout, hasher: Hasher, key: Key, area: Int) -> [Int] {
  (levels, tries) = (layout.levels.size, layout.random_tries)
  if 0 <= area < levels {
    start = bucket_start(layout.levels[area], hasher, key, area)
    range_list(start, start + layout.levels[area].bucket_size)
  } else if area == levels {
    range_list(0, tries)
      .map(attempt => bucket_start(layout.random_area, hasher, key, levels + attempt))
  } else if area == levels + 1 and layout.two_choice_area.buckets > 0 {
    range_list(0, 2 * layout.two_choice_area.bucket_size).map(probe => {
      bucket_start(layout.two_choice_area, hasher, key, levels + tries + probe % 2) + probe / 2
    })
  } else {
    []
  }
}

// The position of the key's bucket in a level. The overflow areas have no one bucket.
pub spec fn bucket_in(layout: Layout, hasher: Hasher, key: Key, area: Int) -> Int? {
  level = try layout.levels.get(area)
  hasher.choice(key, area, level.buckets)
}

pub spec fn bucket_start(area: Area, hasher: Hasher, key: Key, draw: Int) -> Int {
  area.start + hasher.choice(key, draw, area.buckets) * area.bucket_size
}

// Each area's slots come after those of the areas above it.
pub proof fn areas_come_in_order(layout: Layout, hasher: Hasher, key: Key, area: Int, below: Int) {
  require area <= below
  decreases below - area
  claim slots_above(layout, hasher, key, area).is_prefix_of(slots_above(layout, hasher, key, below))

  if area < below { areas_come_in_order(layout, hasher, key, area, below - 1) }
}

// A step is never longer than the table, so it wraps around at most once.
pub proof fn next_slot(home: Int, step: Int, size: Int, probe: Int) {
  require home >= 0, 0 <= step <= size, 1 <= probe < size

  spec sequence = classic_sequence(home, step, size)
  spec ahead = sequence[probe - 1] + step
  claim sequence[probe] == if ahead < size { ahead } else { ahead - size }

  laps = (home + (probe - 1) * step) / size
  if ahead >= size {
    division_is_unique(home + probe * step, size, laps + 1, ahead - size)
  }
}

// If the step shares no factor with the size, no slot comes up twice, so every slot comes up.
pub proof fn coprime_step_reaches_every_slot(home: Int, step: Int, size: Int) {
  require home >= 0, step >= 0, size > 0, are_coprime(step, size)
  claim every slot in 0..size { classic_sequence(home, step, size).has(slot) }

  sequence = classic_sequence(home, step, size)
  prove every late in 0..size {
    every early in 0..late { sequence[late] != sequence[early] }
  } by {
    if sequence[late] == sequence[early] { divisors.cancel_coprime(late - early, step, size) }
  }

  pigeonhole_in_range(sequence, slot => slot, 0, size)
}
