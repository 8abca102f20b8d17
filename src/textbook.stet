// Lists the slots that each method's textbook version would have a key look at, in order. Only
// claims use this, so it's written to be obvious, and it shares no code with the tables but the
// hash functions.
import ./hashing { Hasher }
import ./layout { Area, Layout }
import ./slots { Key }

pub spec fn funnel_sequence(layout: Layout, hasher: Hasher, key: Key) -> [Int] {
  slots_above(layout, hasher, key, layout.levels.size + 2)
}

// The part of a funnel's sequence that comes before an area, which is a position in `Layout.areas`.
pub spec fn slots_above(layout: Layout, hasher: Hasher, key: Key, area: Int) -> [Int] {
  if area <= 0 { return [] }
  slots_above(layout, hasher, key, area - 1) + slots_in(layout, hasher, key, area - 1)
}

// The part that's in the area. Every choice has a hash function of its own.
pub spec fn slots_in(layout: Layout, hasher: Hasher, key: Key, area: Int) -> [Int] {
  (levels, tries) = (layout.levels.size, layout.random_tries)
  if 0 <= area < levels {
    start = bucket_start(layout.levels[area], hasher, key, area)
    range_list(start, start + layout.levels[area].bucket_size)
  } else if area == levels {
    range_list(0, tries)
      .map(attempt => bucket_start(layout.random_area, hasher, key, levels + attempt))
  } else if area == levels + 1 and layout.two_choice_area.buckets > 0 {
    range_list(0, 2 * layout.two_choice_area.bucket_size).map(probe => {
      bucket_start(layout.two_choice_area, hasher, key, levels + tries + probe % 2) + probe / 2
    })
  } else {
    []
  }
}

pub spec fn bucket_start(area: Area, hasher: Hasher, key: Key, draw: Int) -> Int {
  area.start + hasher.choice(key, draw, area.buckets) * area.bucket_size
}

// Each area's slots come after those of the areas above it.
pub proof fn areas_come_in_order(layout: Layout, hasher: Hasher, key: Key, area: Int, below: Int) {
  require area <= below
  decreases below - area
  claim slots_above(layout, hasher, key, area).is_prefix_of(slots_above(layout, hasher, key, below))

  if area < below { areas_come_in_order(layout, hasher, key, area, below - 1) }
}
