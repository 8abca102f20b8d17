part of standing

// A single run with --last is as a sweep of that one run.
pub proof fn single_run_is_as_swept(experiment: Experiment, last_count: LastCount) {
  spec plan = Sweep { slots: experiment.slots, first_seed: experiment.seed, runs: 1, last_count }
  claim if plan.run_all(experiment.empty) returns runs {
    if lab.run(experiment, last_count) returns trials {
      if Run.of(experiment.seed, trials) returns single {
        // It's comparable, as the claims about its winner suppose.
        single.is_comparable()
          and has_figures_of(single, runs[0])
          // It names the winner that the sweep credits, and is a tie exactly when that's nobody.
          and most_wins(runs) == single.winner()
          and every method: Method {
            runs_won(runs, method) == if single.winner() == method { 1 } else { 0 }
          }
      }
    }
  }
}

// Whether each method has the same failures and last-key totals, and so the same means, in both.
spec fn has_figures_of(run: Run, other: Run) -> Bool {
  every method: Method {
    run.outcome(method).last_placed == other.outcome(method).last_placed
      and run.outcome(method).failed_keys == other.outcome(method).failed_keys
  }
}
