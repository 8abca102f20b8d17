// Each key costs as many probes as its number.
fn ending_of(key_count: Size, failing: [Int], last_count: LastCount? = none) -> Ending {
  var ending = Ending(key_count, last_count)
  for number in 1..=key_count {
    slot = if failing.has(number) { none } else { some(number) }
    ending.add(Key(number), Insertion { probes: number, slot })
  }

  ending
}

test "the stretches are the last 100 and the last 10 keys, without their failures" {
  expect ending_of(150, failing: [50, 149]).stretches == [
    Stretch { length: 100, placed: Total { keys: 99, probes: (51 + 150) * 50 - 149 } },
    Stretch { length: 10, placed: Total { keys: 9, probes: (141 + 150) * 5 - 149 } },
  ]
}

test "the last ten keys are listed, even if they fail" {
  listed = ending_of(150, failing: [149]).insertions
  expect listed.map(((key, _)) => key) == [141, 142, 143, 144, 145, 146, 147, 148, 149, 150]
  expect listed[8].1 == Insertion { probes: 149, slot: none }
}

test "a short run is listed whole, and has no stretches" {
  key_count = each(1, 10)
  ending = ending_of(key_count, failing: [])
  expect ending.insertions.size == key_count and ending.stretches.is_empty()
}

fn last_placed(last_count: LastCount) -> Total { ending_of(5, [4], last_count).last_placed }

// Key 4 is one of the last two, though it adds nothing.
test last_placed {
  1             => Total { keys: 1, probes: 5 }
  2             => Total { keys: 1, probes: 5 }
  3             => Total { keys: 2, probes: 8 }
  5             => Total { keys: 4, probes: 11 }
  4_294_967_295 => Total { keys: 4, probes: 11 }
}
