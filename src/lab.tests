import ./fraction { Fraction }

fn Table.cells(self) -> List<Key?> {
  match self {
    :classic(table) => List.filled_by(table.slots.size(), slot => table.slots.key_at(slot))
    :funnel(table) => List.filled_by(table.slots.size(), slot => table.slots.key_at(slot))
  }
}

fn check_fairness(experiment: Experiment) {
  count = experiment.key_count()
  trials = run(experiment, none)
  expect trials.map(trial => trial.method) == [:linear, :double, :funnel]
  for trial in trials {
    expect trial.table.cells().size == experiment.slots

    // Each key is either in the table once, or is counted as a failure.
    stored = trial.table.cells().filter_map(cell => cell)
    distinct = Set.of(stored)
    expect distinct.size == stored.size and stored.all(key => key <= count)
    missing = List.filled_by(count, index => Key(index + 1)).filter(key => not distinct.has(key))
    expect trial.tally.placed.keys == stored.size and trial.tally.failed.keys == missing.size
    expect trial.tally.first_failed == missing.first_items(3)
    expect missing.is_empty() or trial.method is :funnel
  }
}

test "every method gets the same keys and slots" (size: u8, empty: Fraction, seed: u64) {
  check_fairness(Experiment { slots: Int(size) + 1, empty, seed })
}

test "every method gets the same keys and slots in a full table, where the funnel fails some" {
  experiment = Experiment { slots: 200, empty: Fraction { numerator: 0, denominator: 1 }, seed: 1 }
  check_fairness(experiment)
  expect run(experiment, none)[2].tally.failed.keys > 0
}
