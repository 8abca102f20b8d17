// A trial of 200 keys, whose last 100 took these probes, and whose others took one each.
pub fn clean(last_probes: Size) -> Outcome {
  Outcome {
    placed: Total { keys: 200, probes: 100 + last_probes },
    last_placed: Total { keys: 100, probes: last_probes },
    failed_keys: 0,
    worst: Worst { key: 200, probes: 9 },
  }
}

// The same, but one of its first 100 keys failed.
pub fn failing(last_probes: Size) -> Outcome {
  Outcome {
    ..clean(last_probes),
    placed: Total { keys: 199, probes: 99 + last_probes },
    failed_keys: 1,
  }
}

// Half of its last 100 keys failed, and the others took these probes.
fn half_placed(last_probes: Size) -> Outcome {
  Outcome {
    ..clean(last_probes),
    placed: Total { keys: 150, probes: 100 + last_probes },
    last_placed: Total { keys: 50, probes: last_probes },
    failed_keys: 50,
  }
}

pub const no_last_key = Outcome {
  placed: Total { keys: 100, probes: 100 },
  last_placed: Total {},
  failed_keys: 100,
  worst: Worst { key: 1, probes: 1 },
}

fn winner_of(linear: Outcome, double: Outcome, funnel: Outcome) -> Method? {
  Run { seed: 1, outcomes: [linear, double, funnel] }.winner()
}

test "the lowest mean wins, even if they all round to 5.0" {
  expect winner_of(clean(501), clean(500), clean(502)) == :double
}

test "nobody wins if two share the lowest mean, but a shared second place doesn't matter" {
  expect winner_of(clean(500), clean(900), clean(500)) is none
  expect winner_of(clean(900), clean(900), clean(500)) == :funnel
}

test "if a method that failed any key has the lowest mean, or none, the others are compared" {
  funnel = each(failing(100), half_placed(249), no_last_key)
  expect winner_of(clean(500), clean(900), funnel) == :linear
  expect winner_of(clean(500), clean(500), funnel) is none
}

test "a method that failed a key can't tie, by its mean or by its total" {
  expect winner_of(clean(500), clean(900), each(failing(500), half_placed(250))) == :linear
  expect winner_of(clean(500), clean(900), half_placed(each(251, 450, 500))) == :linear
}

test "nobody wins if every method failed a key" {
  expect winner_of(failing(100), failing(200), failing(300)) is none
}

test "the largest table's means can be compared" {
  most = Total { keys: 4_294_967_295, probes: 4_294_967_295_000_000 }
  low = Outcome { ..clean(0), placed: most, last_placed: most }
  more = Total { ..most, probes: most.probes + 1 }
  high = Outcome { ..low, placed: more, last_placed: more }
  expect winner_of(low, low, high) is none
  expect winner_of(high, low, high) == :double
}
