// Takes each key's probes, and whether it was placed.
fn tally_of(outcomes: [(Int, Bool)]) -> Tally {
  var tally = Tally()
  for index, (probes, is_placed) in outcomes {
    tally.add(Key(index + 1), Insertion { probes, slot: if is_placed { index } else { none } })
  }

  tally
}

test "a failure adds nothing to the placed keys' figures" {
  tally = tally_of([(2, true), (90, false), (5, true), (5, true)])
  expect tally.placed == Total { keys: 3, probes: 12 }
  expect tally.histogram[..4] == [0, 1, 0, 2] and tally.histogram.sum() == 3
  expect tally.worst == Worst { key: 3, probes: 5 }
  expect tally.failed == Total { keys: 1, probes: 90 }
}

test "every failure is counted, and the first few are named" {
  tally = tally_of([(1, true), (7, false), (7, false), (2, true), (7, false), (7, false)])
  expect tally.failed.keys == 4 and tally.first_failed == [2, 3, 5]
}

test "the bins leave no gaps, and a cost falls in the one that's labeled with it" {
  var next = 1
  for bin in 0..bin_count {
    (low, high) = bin_range(bin)
    expect low == next and bin_of(low) == bin and bin_of(high) == bin
    next = high + 1
  }
}
