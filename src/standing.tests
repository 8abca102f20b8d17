import ./tally { Total }

// A trial of 200 keys, whose last 100 took these probes, and whose others took one each.
fn clean(last_probes: Size) -> Outcome {
  Outcome {
    placed: Total { keys: 200, probes: 100 + last_probes },
    last_placed: Total { keys: 100, probes: last_probes },
    failed_keys: 0,
    worst: Worst { key: 200, probes: 9 },
  }
}

// The same, but one of its first 100 keys failed.
fn failing(last_probes: Size) -> Outcome {
  Outcome {
    ..clean(last_probes),
    placed: Total { keys: 199, probes: 99 + last_probes },
    failed_keys: 1,
  }
}

fn winners(linear: Outcome, double: Outcome, funnel: Outcome) -> List<Method> {
  Method.all.filter(
    method => is_winner(Run { seed: 1, outcomes: [linear, double, funnel] }, method)
  )
}

test "the lowest mean wins, even if they all round to 5.0" {
  expect winners(clean(501), clean(500), clean(502)) == [:double]
}

test "nobody wins if two share the lowest mean, but a shared second place doesn't matter" {
  expect winners(clean(500), clean(900), clean(500)) == []
  expect winners(clean(900), clean(900), clean(500)) == [:funnel]
}

test "a method that failed a key neither wins nor ties, even if that wasn't a last key" {
  expect winners(clean(500), clean(900), failing(each(100, 500))) == [:linear]
  expect winners(failing(100), failing(200), failing(300)) == []
}

// Each run is won by the method that's given for it, or by nobody.
fn leader(run_winners: [Method?]) -> Method? {
  most_wins(run_winners.map(winner => {
    Run {
      seed: 1,
      outcomes: Method.all.map(method => clean(if winner == method { 100 } else { 200 })),
    }
  }))
}

test "one method has to have more wins than each of the others" {
  expect leader([:linear, :funnel, :double, :funnel]) == :funnel
  expect leader([none, none, :linear]) == :linear
  expect leader([:linear, :funnel]) is none and leader([none]) is none
}

// The runs have the seeds 1, 2, 3 and so on.
fn funnel_standing(outcomes: [Outcome]) -> Standing {
  runs = List.filled_by(outcomes.size, index => {
    Run { seed: u64(index + 1), outcomes: [clean(400), clean(600), outcomes[index]] }
  })

  Standing(runs, :funnel)
}

const no_last_key = Outcome {
  placed: Total { keys: 100, probes: 100 },
  last_placed: Total {},
  failed_keys: 100,
  worst: Worst { key: 1, probes: 1 },
}

test "a run with failures counts toward the means, unless it placed no last key" {
  expect funnel_standing([clean(300), no_last_key, failing(200), clean(1000)]) == Standing {
    failed_keys: 101,
    overall_mean: Mean { tenths: 27 },  // 1,899 probes for 699 keys
    last_mean: Mean { tenths: 50 },
    best_run: Mean { tenths: 20 },
    worst_run: Mean { tenths: 100 },
    wins: 1,
    costliest: Costliest { seed: 1, worst: Worst { key: 200, probes: 9 } },
  }
}

test "if no run placed a last key, they have no means" {
  standing = funnel_standing([no_last_key, no_last_key])
  expect standing.last_mean is none and standing.best_run is none and standing.worst_run is none
}

test "a tie for the most probes goes to the lowest seed, whatever the keys" {
  worsts = [Worst { key: 5, probes: 8 }, Worst { key: 7, probes: 9 }, Worst { key: 6, probes: 9 }]
  expect funnel_standing(worsts.map(worst => Outcome { ..clean(500), worst })).costliest
    == Costliest { seed: 2, worst: worsts[1] }
}

fn winner_alone(linear: Outcome, double: Outcome, funnel: Outcome) -> Method? {
  single_winner(Run { seed: 1, outcomes: [linear, double, funnel] })
}

// Half of its last 100 keys failed, and the others took these probes.
fn half_placed(last_probes: Size) -> Outcome {
  Outcome {
    ..clean(last_probes),
    placed: Total { keys: 150, probes: 100 + last_probes },
    last_placed: Total { keys: 50, probes: last_probes },
    failed_keys: 50,
  }
}

test "a single run goes to the lowest exact mean, unless that's shared" {
  expect winner_alone(clean(501), clean(500), clean(502)) == :double
  expect winner_alone(clean(900), clean(900), clean(500)) == :funnel
  expect winner_alone(clean(500), clean(900), clean(500)) is none
}

test "if a method that failed a key has the lowest mean, or none, the others are compared" {
  funnel = each(failing(100), half_placed(249), no_last_key)
  expect winner_alone(clean(500), clean(900), funnel) == :linear
  expect winner_alone(clean(500), clean(500), funnel) is none
}

test "a method that failed a key can't tie a single run, by its mean or by its total" {
  expect winner_alone(clean(500), clean(900), each(failing(500), half_placed(250))) == :linear
  expect winner_alone(clean(500), clean(900), half_placed(each(251, 450, 500))) == :linear
}

test "the largest table's means can be compared" {
  most = Total { keys: 4_294_967_295, probes: 4_294_967_295_000_000 }
  low = Outcome { ..clean(0), placed: most, last_placed: most }
  more = Total { ..most, probes: most.probes + 1 }
  high = Outcome { ..low, placed: more, last_placed: more }
  expect winner_alone(low, low, high) is none
  expect winner_alone(high, low, high) == :double
}
