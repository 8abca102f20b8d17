// It's longer than the 4,096 slots that one word of `full_words` covers, and ends inside a word.
const size = 8300

type Position = Int where 0 <= it <= size

fn full_but_for(gaps: [Position]) -> Slots {
  var slots = Slots.new(size)
  for slot in 0..size {
    if not gaps.has(slot) { slots.put(slot, Key(slot + 1)) }
  }

  slots
}

fn plain_first_empty(gaps: [Position], from: Int, to: Int) -> Int? {
  gaps.filter(gap => from <= gap < to).min()
}

test "a key is found in the slot where it was put" {
  var slots = Slots.new(3)
  slots.put(1, 77)
  expect slots.key_at(1) == 77 and not slots.is_empty(1)
  expect slots.key_at(2) is none and slots.is_empty(2)
}

test "only the keys in a range are counted" {
  expect full_but_for([9, 10, 19, 20]).count_keys(10, 20) == 8
}

test "a search finds the first gap in its range" (gaps: List<Position>, a: Position, b: Position) {
  (from, to) = (min(a, b), max(a, b))
  expect full_but_for(gaps).first_empty(from, to) == plain_first_empty(gaps, from, to)
}

test "a search is right on each side of a word's edge" {
  edges: List<Position> = [
    0,
    1,
    63,
    64,
    65,
    127,
    128,
    129,
    4095,
    4096,
    4097,
    8191,
    8192,
    8299,
    size,
  ]
  gaps = [each(edges)]
  slots = full_but_for(gaps)
  for from in edges {
    for to in edges.filter(edge => edge >= from) {
      expect slots.first_empty(from, to) == plain_first_empty(gaps, from, to)
    }
  }
}
