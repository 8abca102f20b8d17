import ./experiment { SlotCount }
import ./fraction { Fraction }

// Every slot that the paper has a key look at, in order.
fn probe_sequence(layout: Layout, hasher: Hasher, key: Key) -> List<Int> {
  var sequence = List<Int>(), draw = 0
  for level in layout.levels {
    bucket = hasher.choose(key, draw, level.buckets)
    for offset in 0..level.bucket_size {
      sequence.push(level.start + bucket * level.bucket_size + offset)
    }

    draw += 1
  }

  for _ in 0..layout.random_tries {
    sequence.push(layout.random_area.start + hasher.choose(key, draw, layout.random_area.buckets))
    draw += 1
  }

  last = layout.two_choice_area
  if last.buckets == 0 { return sequence }
  for offset in 0..last.bucket_size {
    for choice in 0..2 {
      bucket = hasher.choose(key, draw + choice, last.buckets)
      sequence.push(last.start + bucket * last.bucket_size + offset)
    }
  }

  sequence
}

fn plain_insert(edit cells: List<Key?>, key: Key, sequence: [Int]) -> Insertion {
  for tried, slot in sequence {
    if cells[slot] is none {
      cells[slot] = key
      return Insertion { probes: tried + 1, slot }
    }
  }

  Insertion { probes: sequence.size, slot: none }
}

// Offers as many keys as there are slots, whatever the layout expects, so that the overflow is
// used.
fn check_against_plain(size: SlotCount, empty: Fraction, seed: u64) -> List<Insertion> {
  (layout, hasher) = (Layout(size, empty), Hasher(seed))
  var table = Funnel(layout, hasher), cells = List<Key?>(), insertions = List<Insertion>()
  cells.grow_to(size, none)
  for number in 1..=size {
    key = Key(number)
    insertion = table.insert(key)
    expect insertion == plain_insert(edit cells, key, probe_sequence(layout, hasher, key))
    insertions.push(insertion)
  }

  expect List.filled_by(table.slots.size(), slot => table.slots.key_at(slot)) == cells
  insertions
}

test "a small funnel agrees with the paper's description" (size: u8, empty: Fraction, seed: u64) {
  _ = check_against_plain(Int(size) + 1, empty, seed)
}

test "a funnel that uses every area, and fails some keys, agrees with the paper's description" {
  empty = Fraction { numerator: 1, denominator: 8 }
  insertions = check_against_plain(3000, empty, 1)
  expect insertions.any(insertion => insertion.slot is none)
  for area in Layout(3000, empty).areas() {
    expect insertions.any(
      insertion => insertion.slot is some(slot) and area.start <= slot < area.end()
    )
  }
}

test "no key fails at the load that the funnel was laid out for" {
  one_in = each(8, 64, 500)
  var table = Funnel(Layout(50_000, Fraction { numerator: 1, denominator: one_in }), Hasher(1))
  for number in 1..=50_000 - 50_000 / one_in { expect table.insert(Key(number)).slot is not none }
}

// This doesn't follow the order of the probes, as the plain version does, but what that order is
// for.
test "in the two-choice area, a key takes the emptier bucket, and fails only if both are full" {
  (layout, hasher) = (Layout(3000, Fraction { numerator: 1, denominator: 8 }), Hasher(1))
  (area, draw) = (layout.two_choice_area, layout.levels.size + layout.random_tries)
  var table = Funnel(layout, hasher), loads = List.filled(area.buckets, 0), second_choices = 0
  for number in 1..=3000 {
    key = Key(number)
    first = hasher.choose(key, draw, area.buckets)
    second = hasher.choose(key, draw + 1, area.buckets)
    slot = table.insert(key).slot else {
      expect loads[first] == area.bucket_size and loads[second] == area.bucket_size
      continue
    }

    if slot < area.start { continue }
    emptier = if loads[second] < loads[first] { second } else { first }
    expect slot == area.start + emptier * area.bucket_size + loads[emptier]
    loads[emptier] += 1
    if emptier != first { second_choices += 1 }
  }

  expect second_choices > 0
}
