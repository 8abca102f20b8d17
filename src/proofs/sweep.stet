part of sweep

// Every run in a sweep has the figures of the run that the same slots, fraction and seed give
// alone.
pub proof fn runs_are_as_alone(sweep: Sweep, empty: Fraction, index: Size, method: Method) {
  require index < sweep.runs

  spec experiment = Experiment { slots: sweep.slots, empty, seed: sweep.first_seed + u64(index) }
  claim if sweep.run_all(empty) returns runs {
    if lab.run(experiment, none) returns alone {
      runs[index].outcome(method).sums_up(alone[Int(method)].tally.history, sweep.last_count)
    }
  }
}
