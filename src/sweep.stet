// Repeats the experiment with one seed after another, and keeps a few figures from each run.
import ./contest { Run }
import ./experiment { Experiment, LastCount, SlotCount }
import ./fraction { Fraction }
import ./lab { Method, Trial }

pub type RunCount = Int where 1 <= it <= 10_000

// What's the same for every fraction in a sweep.
pub data Sweep { slots: SlotCount, first_seed: u64, runs: RunCount, last_count: LastCount }
  where has_enough_seeds(first_seed, runs)

// Every run in a sweep has the figures of the run that the same slots, fraction and seed give
// alone.
pub proof fn runs_are_as_alone(sweep: Sweep, empty: Fraction, index: Size, method: Method) {
  require index < sweep.runs

  spec experiment = Experiment { slots: sweep.slots, empty, seed: sweep.first_seed + u64(index) }
  claim if sweep.run_all(empty) returns runs {
    if lab.run(experiment, none) returns alone {
      runs[index].outcome(method).sums_up(alone[Int(method)].tally.history, sweep.last_count)
    }
  }
}

// A single run with --last has the failures and the last-key totals, and so the means, of a sweep
// of that one run. It's also comparable, as the claims about its winner suppose.
pub proof fn single_run_is_as_swept(experiment: Experiment, last_count: LastCount, method: Method) {
  spec sweep = Sweep { slots: experiment.slots, first_seed: experiment.seed, runs: 1, last_count }
  claim if sweep.run_all(experiment.empty) returns runs {
    if lab.run(experiment, last_count) returns trials {
      if Run.of(experiment.seed, trials) returns single {
        single.outcome(method).last_placed == runs[0].outcome(method).last_placed
          and single.outcome(method).failed_keys == runs[0].outcome(method).failed_keys
          and single.is_comparable()
      }
    }
  }
}

pub fn has_enough_seeds(first_seed: u64, runs: RunCount) -> Bool {
  claim result == (first_seed + runs - 1 <= u64.max_value())

  first_seed <= u64.max_value() - u64(runs - 1)
}

// `run` counts from 0.
pub fn Sweep.seed(self, run: Size) -> u64 {
  require run < @runs

  @first_seed + u64(run)
}

// The runs take turns, since a sweep may hold only one run's tables at a time.
pub fn Sweep.run_all(self, empty: Fraction) -> List<Run> {
  claim result.size == @runs, every run in result { run.is_comparable() }
  claim every index, run in result {
    run.seed == @first_seed + index
      and run.is_run_of(Experiment { slots: @slots, empty, seed: run.seed }, @last_count)
  }

  List.filled_by(@runs, run => {
    run_once(Experiment { slots: @slots, empty, seed: @seed(run) }, @last_count)
  })
}

fn run_once(experiment: Experiment, last_count: LastCount) -> Run {
  claim result.is_run_of(experiment, last_count) and result.is_comparable()

  trials = lab.run(experiment, last_count)
  prove every trial: Trial {
    if trial.is_fair(experiment) {
      trial.tally.history == trials[Int(trial.method)].tally.history
    }
  } by {
    if trial.is_fair(experiment) {
      lab.fair_trials_agree(trial, trials[Int(trial.method)], experiment)
    }
  }

  Run.of(experiment.seed, trials)
}
