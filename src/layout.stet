// Divides a table's slots into the funnel's levels and the two overflow areas below them. The
// formulas are from section 3 of Farach-Colton, Krapivin and Kuszmaul's "Optimal Bounds for Open
// Addressing Without Reordering", in which n is the number of slots and δ is the fraction left
// empty. They're worked out in integers, since a float that's a hair too large would be rounded up
// by a whole slot, bucket or level.
import big { Integer }
import ./experiment { SlotCount }
import ./fraction { Fraction }

type Count = Int where 0 <= it <= experiment.max_slots
type BucketSize = Int where 1 <= it <= 64  // twice the logarithm of the largest table's size

// A run of slots that's divided into equal buckets.
pub data Area { start: Count, buckets: Count, bucket_size: BucketSize }

pub fn Area.size(self) -> Size { @buckets * @bucket_size }

pub fn Area.end(self) -> Size { @start + @size() }

pub type Layout {
  pub readonly levels: List<Area>,
  pub readonly random_area: Area,      // the first overflow area, whose buckets are single slots
  pub readonly random_tries: Size,     // how many of those a key tries
  pub readonly two_choice_area: Area,  // the second, which a small table may leave without buckets
}
  // The areas follow each other with no gap or overlap.
  claim are_stacked(@levels, @random_area.start), @two_choice_area.start == @random_area.end()

  // Every level has a bucket, and none is larger than the one above it.
  claim @levels.size <= experiment.max_slots, every level in @levels { level.buckets > 0 }
  claim every index in 1..@levels.size { @levels[index].size() <= @levels[index - 1].size() }

// Whether the levels cover exactly the slots in `0..end`, in order.
spec fn are_stacked(levels: [Area], end: Int) -> Bool {
  end == end_of(levels) and every index, level in levels {
    level.start == end_of(levels[..index])
      and level.end() <= end
      and every above in 0..index { levels[above].end() <= level.start }
  }
}

spec fn end_of(levels: [Area]) -> Int { levels.last()?.end() else 0 }

pub fn Layout.new(slots: SlotCount, empty: Fraction) -> Layout {
  claim result.two_choice_area.end() == slots

  delta = delta_for(slots, empty)
  bucket_size = log_of_inverse(delta, times: 2)
  max_levels: Count = log_of_inverse(delta, times: 4) + 10
  min_overflow = delta.share_rounded_up(slots).ceil_div(2)
  random_tries = ceil_log2(ceil_log2(max(slots, 4)))

  levels = shrinking_levels((slots - min_overflow) / bucket_size, bucket_size, max_levels)
  overflow_start = levels.last()?.end() else 0
  (random_area, two_choice_area) = overflow_areas(overflow_start, slots, random_tries)
  Layout { levels, random_area, random_tries, two_choice_area }
}

// Returns every area, in the order that a key tries them.
pub fn Layout.areas(self) -> List<Area> { @levels + [@random_area, @two_choice_area] }

// Takes a position in `areas`.
pub fn Layout.area_name(self, index: Size) -> Text {
  if index < @levels.size { return "level {index + 1}" }
  if index == @levels.size { "random overflow" } else { "two-choice overflow" }
}

// Each level takes a quarter of the buckets that are left, which makes it three quarters of the one
// above. Any that are left after `max_levels` go to the overflow.
fn shrinking_levels(total_buckets: Size, bucket_size: BucketSize, max_levels: Size) -> List<Area> {
  claim are_stacked(result, end_of(result))
  claim result.size <= max_levels, every level in result { level.buckets > 0 }
  claim every index in 1..result.size { result[index].size() <= result[index - 1].size() }

  var levels = List<Area>(), buckets_left = total_buckets, start = 0
  while buckets_left > 0 and levels.size < max_levels {
    invariant if levels.last() is some(last) {
      last.bucket_size == bucket_size and buckets_left <= 4 * last.buckets
    }

    level = Area { start, buckets: buckets_left.ceil_div(4), bucket_size }
    levels.push(level)
    buckets_left -= level.buckets
    start = level.end()
  }

  levels
}

// The two-choice area takes as many whole buckets as fit in half of the overflow.
fn overflow_areas(start: Size, end: Size, random_tries: Size) -> (Area, Area) {
  bucket_size = 2 * random_tries
  buckets = (end - start) / 2 / bucket_size
  boundary = end - buckets * bucket_size
  (
    Area { start, buckets: boundary - start, bucket_size: 1 },
    Area { start: boundary, buckets, bucket_size },
  )
}

// The paper assumes that δ is at most 1/8, and its formulas have no answer for 0, so less than one
// slot counts as one.
fn delta_for(slots: SlotCount, empty: Fraction) -> Fraction {
  if empty.share_of(8) > 0 { return Fraction { numerator: 1, denominator: 8 } }
  if empty.share_of(slots) == 0 { return Fraction { numerator: 1, denominator: max(slots, 8) } }
  empty
}

// Returns ⌈times × log(1/δ)⌉, which is how often δ^times has to be doubled to reach 1.
fn log_of_inverse(delta: Fraction, times: Size) -> Size {
  require delta.numerator > 0

  above = Integer.from_int(delta.numerator).pow(times)
  below = Integer.from_int(delta.denominator).pow(times)
  var doublings = 0
  while above.shl(doublings).compare(below) < 0 { doublings += 1 }
  doublings
}

fn ceil_log2(number: Size) -> Size { (number - 1).bit_width() }
