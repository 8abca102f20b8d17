// Funnel hashing. A key tries one bucket in each level, from the largest level to the smallest, and
// takes the first empty slot that it sees. If they're all full it tries the overflow areas, and if
// it finds no room there either, the insertion fails.
import ./hashing { Hasher }
import ./layout { Area, Layout }
import ./slots { Insertion, Key, Slots }
import ./textbook

pub type Funnel {
  pub readonly layout: Layout,
  pub readonly hasher: Hasher,
  pub readonly slots: Slots,
}
  claim @slots.size() == @layout.two_choice_area.end()

// The slots in `start..end`, and their bucket's position in its area.
pub data Bucket { index: Size, start: Size, end: Size }

pub fn Funnel.new(take layout: Layout, hasher: Hasher) -> Funnel {
  claim result.slots.size() == (old layout).two_choice_area.end()

  slots = Slots.new(layout.two_choice_area.end())
  Funnel { layout, hasher, slots }
}

pub inline fn Funnel.insert(edit self, key: Key) -> Insertion {
  claim @slots.has_gained(old @slots, result.slot, key)
  claim (old self).obeys_levels(key, result)
  claim (old @slots).is_search(@sequence(key), result)

  insertion = @probe_areas(key)
  if insertion.slot is some(slot) { @slots.put(slot, key) }
  insertion
}

pub spec fn Funnel.sequence(self, key: Key) -> [Int] {
  textbook.funnel_sequence(@layout, @hasher, key)
}

// The rule of the funnel, for an insertion into this table.
spec fn Funnel.obeys_levels(self, key: Key, insertion: Insertion) -> Bool {
  every level, area in @layout.levels {
    bucket = @level_bucket(key, level)
    if insertion.slot is some(slot) and slot < area.end() {
      // If the key stops at this level, it's in its own bucket, and has passed no empty slot there.
      slot < area.start or (bucket.start <= slot < bucket.end and @is_full(bucket.start, slot))
    } else {
      // It goes past this level, or fails, only if its bucket here is full.
      @is_full(bucket.start, bucket.end)
    }
  }
}

spec fn Funnel.is_full(self, start: Int, end: Int) -> Bool {
  every slot in start..end { @slots.is_taken(slot) }
}

// Searches the levels, and then the overflow areas.
inline fn Funnel.probe_areas(self, key: Key) -> Insertion {
  claim @obeys_levels(key, result)
  claim @slots.is_search(@sequence(key), result)

  var probes = 0
  for level in 0..@layout.levels.size {
    spec above = textbook.slots_above(@layout, @hasher, key, level)

    invariant probes == above.size and every slot in above { @slots.is_taken(slot) }

    bucket = @level_bucket(key, level)
    if @slots.first_empty(bucket.start, bucket.end) is some(slot) {
      proof textbook.areas_come_in_order(@layout, @hasher, key, level + 1, @layout.levels.size + 2)
      return Insertion { probes: probes + slot - bucket.start + 1, slot }
    }

    probes += bucket.end - bucket.start
  }

  overflow = @random_slots(key) + @two_choice_slots(key)
  spec in_levels = textbook.slots_above(@layout, @hasher, key, @layout.levels.size)
  prove @sequence(key) == in_levels + overflow
  for tried, slot in overflow {
    invariant probes == in_levels.size + tried
    invariant every passed in 0..tried { @slots.is_taken(overflow[passed]) }

    probes += 1
    if @slots.is_empty(slot) { return Insertion { probes, slot } }
  }

  Insertion { probes, slot: none }
}

pub inline fn Funnel.level_bucket(self, key: Key, level: Size) -> Bucket {
  require level < @layout.levels.size
  claim never panics
  claim range_list(result.start, result.end) == textbook.slots_in(@layout, @hasher, key, level)
  claim result.index == textbook.bucket_in(@layout, @hasher, key, level)

  @choose_bucket(@layout.levels[level], key, draw: level)
}

// Returns the slots that a key tries in the first overflow area, in order.
pub fn Funnel.random_slots(self, key: Key) -> List<Size> {
  claim every slot in result {
    @layout.random_area.start <= slot < @layout.random_area.end()
  }

  claim result == textbook.slots_in(@layout, @hasher, key, @layout.levels.size)

  List.filled_by(@layout.random_tries, attempt => {
    @choose_bucket(@layout.random_area, key, draw: @layout.levels.size + attempt).start
  })
}

// Returns the slots that a key tries in the second. Buckets fill from the front, so by alternating
// between two of them, the key ends up in the emptier one.
pub fn Funnel.two_choice_slots(self, key: Key) -> List<Size> {
  claim every slot in result {
    @layout.two_choice_area.start <= slot < @layout.two_choice_area.end()
  }

  claim result == textbook.slots_in(@layout, @hasher, key, @layout.levels.size + 1)

  area = @layout.two_choice_area
  if area.buckets == 0 { return [] }

  draw = @layout.levels.size + @layout.random_tries
  starts = [@choose_bucket(area, key, draw).start, @choose_bucket(area, key, draw + 1).start]
  List.filled_by(2 * area.bucket_size, probe => starts[probe % 2] + probe / 2)
}

inline fn Funnel.choose_bucket(self, area: Area, key: Key, draw: Size) -> Bucket {
  claim area.start <= result.start and result.end <= area.end()
  claim result.end == result.start + area.bucket_size
  claim result.start == textbook.bucket_start(area, @hasher, key, draw)

  index = @hasher.choose(key, draw, area.buckets)
  start = area.start + index * area.bucket_size
  Bucket { index, start, end: start + area.bucket_size }
}
