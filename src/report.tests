test mean {
  Total { keys: 0, probes: 0 }        => "-"
  Total { keys: 3, probes: 4 }        => "1.3"
  Total { keys: 4, probes: 5 }        => "1.3"
  Total { keys: 100, probes: 99_999 } => "1,000.0"
}

test histogram_cell {
  0, 3    => "  ."
  3, 3    => "  3 #"
  4, 3    => "  4 ##"
  1024, 5 => "1,024 ######"
}

test cost {
  Insertion { probes: 1200, slot: 7 }   => "1,200"
  Insertion { probes: 115, slot: none } => "failed (115)"
}

test "an area that's nearly full or nearly empty doesn't look completely so" {
  expect percent(99_999, 100_000) == "99.9%" and percent(5, 5) == "100.0%"
  expect gauge(0, 1000) == "...................."
  expect gauge(1, 1000) == "#..................."
  expect gauge(999, 1000) == "###################."
  expect gauge(1000, 1000) == "####################"
}
