test mean {
  Total { keys: 0, probes: 0 }        => "-"
  Total { keys: 3, probes: 4 }        => "1.3"
  Total { keys: 4, probes: 5 }        => "1.3"
  Total { keys: 100, probes: 99_999 } => "1,000.0"
}

test histogram_cell {
  0, 3    => "  ."
  3, 3    => "  3 #"
  4, 3    => "  4 ##"
  1024, 5 => "1,024 ######"
}

test cost {
  Insertion { probes: 1200, slot: 7 }   => "1,200"
  Insertion { probes: 115, slot: none } => "failed (115)"
}

test "an area that's nearly full or nearly empty doesn't look completely so" {
  expect percent(99_999, 100_000) == "99.9%" and percent(5, 5) == "100.0%"
  expect gauge(0, 1000) == "...................."
  expect gauge(1, 1000) == "#..................."
  expect gauge(999, 1000) == "###################."
  expect gauge(1000, 1000) == "####################"
}

// No real run has these failures, since only the funnel can fail a key.
test "each method that failed a key has a line, in the order of the columns" {
  outcomes = [1200, 0, 1].map(failed_keys => {
    contest.Outcome { placed: Total {}, last_placed: Total {}, failed_keys, worst: none }
  })

  expect verdict(Run { seed: 1, outcomes }).lines() == [
    "Linear probing failed 1,200 keys in this run, so it can't win.",
    "Funnel hashing failed 1 key in this run, so it can't win.",
    "The winner is double hashing.",
  ]
}
