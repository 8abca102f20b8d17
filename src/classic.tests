// The textbook method, which looks at one slot after another.
fn plain_insert(edit cells: List<Key?>, key: Key, home: Int, step: Int) -> Insertion {
  for tried in 0..cells.size {
    slot = (home + tried * step) % cells.size
    if cells[slot] is none {
      cells[slot] = key
      return Insertion { probes: tried + 1, slot }
    }
  }

  Insertion { probes: cells.size, slot: none }
}

fn plain_step(probing: Probing, hasher: Hasher, key: Key, size: Size) -> Int {
  if probing is :linear { return 1 }

  var draw = 1
  while (1 + hasher.choose(key, draw, size)).gcd(size) != 1 { draw += 1 }
  1 + hasher.choose(key, draw, size)
}

// Fills a table to its last slot, and then tries one key too many.
fn check_against_plain(probing: Probing, size: SlotCount, seed: u64) {
  hasher = Hasher(seed)
  var table = Classic(probing, size, hasher), cells = List<Key?>()
  cells.grow_to(size, none)
  for number in 1..=size + 1 {
    key = Key(number)
    step = plain_step(probing, hasher, key, size)
    insertion = table.insert(key)
    expect insertion == plain_insert(edit cells, key, hasher.choose(key, 0, size), step)
    expect (insertion.slot is none) == (number > size)
  }

  expect List.filled_by(size, slot => table.slots.key_at(slot)) == cells
}

test "a small table agrees with the textbook" (probing: Probing, size: u8, seed: u64) {
  check_against_plain(probing, Int(size) + 1, seed)
}

test "a table whose runs of taken slots span many words agrees with the textbook" {
  check_against_plain(each(Probing.all), each(4096, 9240), 1)
}

// Knuth's means for filling a table to load a are (1 + 1 / (1 - a)) / 2 for linear probing, and
// ln(1 / (1 - a)) / a for double hashing. At 0.8, they come to 3 and 2.01.
test "the mean cost is what theory predicts" {
  (probing, predicted) = each((Probing.linear, 3.0), (Probing.double, 2.01))
  var table = Classic(probing, 100_000, Hasher(1)), probes = 0
  for number in 1..=80_000 { probes += table.insert(Key(number)).probes }
  expect (F64(probes) / 80_000.0 / predicted - 1.0).abs() < 0.03
}
