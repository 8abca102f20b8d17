import big { Nat }

fn one_in(denominator: Int) -> Fraction { Fraction { numerator: 1, denominator } }

// For δ = 1/16, a bucket has 2 × 4 slots, and at least 1000 / 32 slots are kept for the overflow.
// That leaves 121 buckets.
test "a layout that was worked out by hand" {
  layout = Layout(1000, one_in(16))
  expect layout.levels.map(level => level.buckets)
    == [31, 23, 17, 13, 10, 7, 5, 4, 3, 2, 2, 1, 1, 1, 1]
  expect layout.levels[1] == Area { start: 248, buckets: 23, bucket_size: 8 }
  expect layout.random_area == Area { start: 968, buckets: 16, bucket_size: 1 }
  expect layout.random_tries == 4
  expect layout.two_choice_area == Area { start: 984, buckets: 2, bucket_size: 8 }
}

// With 14 slots to spare, the paper's overflow has 7 to 10, and 81 buckets of 13 leave exactly 7.
test "an overflow that's exactly half of the spare slots is large enough" {
  layout = Layout(1060, Fraction { numerator: 14, denominator: 1060 })
  expect layout.random_area.start == 81 * 13
}

test "a large table has the paper's numbers" {
  power = each(3..=10)
  slots = 1 << 31
  layout = Layout(slots, one_in(1 << power))
  expect layout.levels.size == 4 * power + 10
  expect layout.levels.all(level => level.bucket_size == 2 * power)

  overflow = slots - layout.random_area.start
  expect (slots >> power) / 2 <= overflow <= (slots >> power) * 3 / 4
}

// The paper's overflow has from a half to three quarters of the δn spare slots. The levels hold
// whole buckets, so it may have to be larger, but then it's as small as they allow.
fn check_overflow(slots: SlotCount, empty: Fraction) {
  layout = Layout(slots, empty)
  (overflow, bucket_size) = (slots - layout.random_area.start, layout.levels[0].bucket_size)
  (spare, scale) = (i128(slots) * empty.numerator, i128(empty.denominator))
  expect 2 * overflow * scale >= spare
  expect 4 * overflow * scale <= 3 * spare or 2 * (overflow - bucket_size) * scale < spare
}

test "the overflow is the paper's size at, just under and just over any number of spare slots" {
  (scale, nudge) = (1_000_000_000_000_000, each(0, -1, 1))
  for slots in 24..=600 {
    for spare in 2..slots / 8 {
      check_overflow(slots, Fraction {
        numerator: spare * scale + nudge,
        denominator: slots * scale,
      })
    }
  }
}

// The paper has ⌈2 log(1/δ)⌉ slots in a bucket and ⌈4 log(1/δ)⌉ + 10 levels, so they can only step
// up as δ falls below 2^(-quarters / 4). This table is large enough to have all of those levels.
test "the buckets and the levels grow at exactly the paper's fractions" {
  (quarters, is_below) = (each(12..=48), each(false, true))
  numerator = numerator_below(quarters) + if is_below { 0 } else { 1 }
  layout = Layout(experiment.max_slots, Fraction { numerator, denominator: 1 << 62 })
  rounded_up = if is_below { quarters + 1 } else { quarters }
  expect layout.levels.size == rounded_up + 10
  expect layout.levels[0].bucket_size == rounded_up.ceil_div(2)
}

// The largest numerator over 2^62 that makes less than 2^(-quarters / 4).
fn numerator_below(quarters: Size) -> Int {
  one = Nat.from_u64(1)
  fourth_power = one.shl(4 * 62 - quarters).checked_sub(one) else panic("a power is at least 1")
  fourth_power.sqrt().sqrt().to_integer().to_int() else panic("it's less than 2^62")
}

test "more than an eighth empty is laid out as an eighth, and none as one slot" {
  expect Layout(1000, one_in(2)) == Layout(1000, one_in(8))
  expect Layout(1024, Fraction { numerator: 0, denominator: 1 }) == Layout(1024, one_in(1024))
}

fn check_shape(slots: SlotCount, empty: Fraction) {
  layout = Layout(slots, empty)
  var next = 0
  for area in layout.areas() {
    expect area.start == next
    next += area.buckets * area.bucket_size
  }

  expect next == slots
  expect layout.random_area.buckets > 0 and layout.levels.all(level => level.buckets > 0)
  for index in 1..layout.levels.size {
    (above, below) = (layout.levels[index - 1].buckets, layout.levels[index].buckets)
    expect below <= above and (4 * below - 3 * above).abs() <= 4
  }
}

test "the areas use every slot once, and shrink by a quarter" (slots: SlotCount, empty: Fraction) {
  check_shape(slots, empty)
}

test "the smallest and largest tables' areas use every slot once, and shrink by a quarter" {
  empty =
    each(one_in(2), one_in(64), one_in(Int.max_value()), Fraction { numerator: 0, denominator: 1 })
  for slots in 1..=300 { check_shape(slots, empty) }
  check_shape(experiment.max_slots, empty)
}
