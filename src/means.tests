fn pooled(totals: [(Int, Int)]) -> Text {
  text(Mean.of(totals.map(((keys, probes)) => Total { keys, probes })))
}

test "keys are pooled, so a run with more of them counts for more" {
  expect pooled([(1, 100), (9, 9)]) == "10.9"
  expect pooled([(0, 0), (2, 3)]) == "1.5"
}

test "a half rounds up, and anything less rounds down" {
  expect pooled([(10, 10), (10, 11)]) == "1.1"
  expect pooled([(10, 10), (11, 12)]) == "1.0"
}

test "no keys have no mean" { expect pooled([]) == "-" and pooled([(0, 0), (0, 0)]) == "-" }

// Linear probing takes about this many probes to fill the largest table.
test "the largest sweep's probes can be added up" {
  expect pooled(List.filled(10_000, (4_294_967_295, 4_294_967_295 * 41_000))) == "41,000.0"
}
