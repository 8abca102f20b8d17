import ./contest { Outcome, clean, failing, no_last_key }

// Each run is won by the method that's given for it, or by nobody.
fn leader(run_winners: [Method?]) -> Method? {
  most_wins(run_winners.map(winner => {
    Run {
      seed: 1,
      outcomes: Method.all.map(method => clean(if winner == method { 100 } else { 200 })),
    }
  }))
}

test "one method has to have more wins than each of the others" {
  expect leader([:linear, :funnel, :double, :funnel]) == :funnel
  expect leader([none, none, :linear]) == :linear
  expect leader([:linear, :funnel]) is none and leader([none]) is none
}

// The runs have the seeds 1, 2, 3 and so on.
fn funnel_standing(outcomes: [Outcome]) -> Standing {
  runs = List.filled_by(outcomes.size, index => {
    Run { seed: u64(index + 1), outcomes: [clean(400), clean(600), outcomes[index]] }
  })

  Standing(runs, :funnel)
}

test "a run with failures counts toward the means, unless it placed no last key" {
  expect funnel_standing([clean(300), no_last_key, failing(200), clean(1000)]) == Standing {
    failed_keys: 101,
    overall_mean: Mean { tenths: 27 },  // 1,899 probes for 699 keys
    last_mean: Mean { tenths: 50 },
    best_run: Mean { tenths: 20 },
    worst_run: Mean { tenths: 100 },
    wins: 1,
    costliest: Costliest { seed: 1, worst: Worst { key: 200, probes: 9 } },
  }
}

test "if no run placed a last key, they have no means" {
  standing = funnel_standing([no_last_key, no_last_key])
  expect standing.last_mean is none and standing.best_run is none and standing.worst_run is none
}

test "a tie for the most probes goes to the lowest seed, whatever the keys" {
  worsts = [Worst { key: 5, probes: 8 }, Worst { key: 7, probes: 9 }, Worst { key: 6, probes: 9 }]
  expect funnel_standing(worsts.map(worst => Outcome { ..clean(500), worst })).costliest
    == Costliest { seed: 2, worst: worsts[1] }
}
