fn predicted(method: Method, slots: SlotCount, keys: Size, compared_keys: Size) -> Text {
  means.text(predict(method, slots, keys, compared_keys))
}

// Key 91 finds a tenth of 100 slots empty. Keys 3 and 4 find a half and a quarter of 4.
test predicted {
  :linear, 100, 91, 1 => "50.5"
  :double, 100, 91, 1 => "10.0"
  :funnel, 100, 91, 1 => "-"
  :double, 4, 4, 2    => "3.0"
  :double, 5, 2, 1    => "1.3"
}

test "a mean may be as much as the number of slots, but no more" {
  expect predicted(:linear, 1, 1, 1) == "1.0" and predicted(:double, 500, 500, 1) == "500.0"
  expect predicted(:linear, 2, 2, 1) == "-"
}

// The last key's own 2.5 is more than the 2 slots.
test "the limit is on the mean, and not on each key" { expect predicted(:linear, 2, 2, 2) == "1.8" }

test "the last key of the largest table" {
  size = experiment.max_slots
  expect predicted(:linear, size, size, 1) == "-"
  expect predicted(:double, size, size, 1) == "4,294,967,295.0"
}
