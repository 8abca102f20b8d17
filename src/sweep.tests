import ./contest { Outcome }
import ./tally { Total }

test has_enough_seeds {
  0, 10_000                          => true
  18_446_744_073_709_551_615, 1      => true
  18_446_744_073_709_551_615, 2      => false
  18_446_744_073_709_541_616, 10_000 => true
  18_446_744_073_709_541_617, 10_000 => false
}

// A run that's made alone lists its last ten keys, so they can be added up here.
fn check_against_lone_runs(sweep: Sweep, empty: Fraction) {
  runs = sweep.run_all(empty)
  expect runs.size == sweep.runs
  for index, run in runs {
    expect run.seed == sweep.first_seed + u64(index)
    for trial in lab.run(Experiment { slots: sweep.slots, empty, seed: run.seed }, none) {
      last = trial.ending.insertions.last_items(sweep.last_count).map(((_, insertion)) => insertion)
      placed = last.filter(insertion => insertion.slot is not none)
      expect run.outcome(trial.method) == Outcome {
        placed: trial.tally.placed,
        last_placed: Total { keys: placed.size, probes: placed.sum(insertion => insertion.probes) },
        failed_keys: trial.tally.failed.keys,
        worst: trial.tally.worst,
      }
    }
  }
}

test "each run is the one that its seed gives alone" (size: u8, empty: Fraction, seed: u32) {
  sweep = Sweep { slots: Int(size) + 1, first_seed: seed, runs: 3, last_count: each(1, 10) }
  check_against_lone_runs(sweep, empty)
}

test "runs that fail keys, up to the largest seed, are the ones that their seeds give alone" {
  sweep = Sweep { slots: 200, first_seed: u64.max_value() - 4, runs: 5, last_count: 3 }
  full = Fraction { numerator: 0, denominator: 1 }
  check_against_lone_runs(sweep, full)
  expect sweep.run_all(full).any(run => run.outcome(:funnel).last_placed.keys < 3)
}
