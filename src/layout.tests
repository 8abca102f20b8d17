fn one_in(denominator: Int) -> Fraction { Fraction { numerator: 1, denominator } }

// For δ = 1/16, a bucket has 2 × 4 slots, and at least 1000 / 32 slots are kept for the overflow.
// That leaves 121 buckets.
test "a layout that was worked out by hand" {
  layout = Layout(1000, one_in(16))
  expect layout.levels.map(level => level.buckets)
    == [31, 23, 17, 13, 10, 7, 5, 4, 3, 2, 2, 1, 1, 1, 1]
  expect layout.levels[1] == Area { start: 248, buckets: 23, bucket_size: 8 }
  expect layout.random_area == Area { start: 968, buckets: 16, bucket_size: 1 }
  expect layout.random_tries == 4
  expect layout.two_choice_area == Area { start: 984, buckets: 2, bucket_size: 8 }
}

// With 14 slots to spare, the paper's overflow has 7 to 10, and 81 buckets of 13 leave exactly 7.
test "an overflow that's exactly half of the spare slots is large enough" {
  layout = Layout(1060, Fraction { numerator: 14, denominator: 1060 })
  expect layout.random_area.start == 81 * 13
}

test "a large table has the paper's numbers" {
  power = each(3..=10)
  slots = 1 << 31
  layout = Layout(slots, one_in(1 << power))
  expect layout.levels.size == 4 * power + 10
  expect layout.levels.all(level => level.bucket_size == 2 * power)

  overflow = slots - layout.random_area.start
  expect (slots >> power) / 2 <= overflow <= (slots >> power) * 3 / 4
}

test "more than an eighth empty is laid out as an eighth, and none as one slot" {
  expect Layout(1000, one_in(2)) == Layout(1000, one_in(8))
  expect Layout(1024, Fraction { numerator: 0, denominator: 1 }) == Layout(1024, one_in(1024))
}

fn check_shape(slots: SlotCount, empty: Fraction) {
  layout = Layout(slots, empty)
  var next = 0
  for area in layout.areas() {
    expect area.start == next
    next += area.buckets * area.bucket_size
  }

  expect next == slots
  expect layout.random_area.buckets > 0 and layout.levels.all(level => level.buckets > 0)
  for index in 1..layout.levels.size {
    (above, below) = (layout.levels[index - 1].buckets, layout.levels[index].buckets)
    expect below <= above and (4 * below - 3 * above).abs() <= 4
  }
}

test "the areas use every slot once, and shrink by a quarter" (slots: SlotCount, empty: Fraction) {
  check_shape(slots, empty)
}

test "that holds for the smallest and largest tables too" {
  empty =
    each(one_in(2), one_in(64), one_in(Int.max_value()), Fraction { numerator: 0, denominator: 1 })
  for slots in 1..=300 { check_shape(slots, empty) }
  check_shape(experiment.max_slots, empty)
}
