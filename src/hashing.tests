// SplitMix64's first output for the seed 0.
expect mix(golden_ratio) == 0xe220_a839_7b1d_cdaf

// Makes two choices of ten for each of 10,000 keys, and tests the 100 pairs by chi-squared. A fair
// pair of dice scores 99 on average, and falls outside 50 to 170 about once in 40,000 tries.
fn look_independent(first: fn(Key) -> Size, second: fn(Key) -> Size) -> Bool {
  var counts = [0; 100]
  for number in 1..=10_000 { counts[10 * first(Key(number)) + second(Key(number))] += 1 }
  50 <= counts.sum(count => (count - 100) * (count - 100)) / 100 <= 170
}

test "neighboring draws, keys and seeds give independent choices" {
  seed = each(u64(0), 1, 2)
  hasher = Hasher(seed)
  expect look_independent(key => hasher.choose(key, 0, 10), key => hasher.choose(key, 1, 10))
  expect look_independent(key => hasher.choose(key, 0, 10), key => hasher.choose(key + 1, 0, 10))
  expect look_independent(
    key => hasher.choose(key, 0, 10),
    key => Hasher(seed + 1).choose(key, 0, 10),
  )
}
