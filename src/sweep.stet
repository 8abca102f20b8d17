// Repeats the experiment with one seed after another, and keeps a few figures from each run.
import ./experiment { Experiment, LastCount, SlotCount }
import ./fraction { Fraction }
import ./lab { Method, Trial }
import ./slots { Insertion }
import ./tally { Total, Worst, failed_in, is_worst_in, placed_in }

pub type RunCount = Int where 1 <= it <= 10_000

// What's the same for every fraction in a sweep.
pub data Sweep { slots: SlotCount, first_seed: u64, runs: RunCount, last_count: LastCount }
  where has_enough_seeds(first_seed, runs)

// What's kept of a trial once its table is gone.
pub data Outcome { placed: Total, last_placed: Total, failed_keys: Size, worst: Worst? }

// Whether these are the figures for the insertions, with failures kept out of all but their count.
spec fn Outcome.sums_up(self, history: [Insertion], last_count: Int) -> Bool {
  @placed.is_total_of(placed_in(history))
    and @last_placed.is_total_of(
      placed_in(history[history.size - min(max(last_count, 0), history.size)..])
    )
    and @failed_keys == failed_in(history).size
    and is_worst_in(history, @worst)
}

// It has an outcome for each method, in the order of `Method.all`.
pub data Run { seed: u64, outcomes: List<Outcome> } where outcomes.size == Method.all.size

// Whether these would be the figures of any fair trial of the experiment.
spec fn Run.is_run_of(self, experiment: Experiment, last_count: Int) -> Bool {
  @seed == experiment.seed and every trial: Trial {
    if trial.is_fair(experiment) {
      @outcome(trial.method).sums_up(trial.tally.history, last_count)
    }
  }
}

// Whether the methods that failed no key all placed as many last keys, and at least one.
pub spec fn Run.is_comparable(self) -> Bool {
  every one in @outcomes {
    every other in @outcomes {
      if one.failed_keys == 0 and other.failed_keys == 0 {
        0 < one.last_placed.keys == other.last_placed.keys
      }
    }
  }
}

// Every run in a sweep has the figures of the run that the same slots, fraction and seed give
// alone.
pub proof fn runs_are_as_alone(sweep: Sweep, empty: Fraction, index: Size, method: Method) {
  require index < sweep.runs

  spec experiment = Experiment { slots: sweep.slots, empty, seed: sweep.first_seed + u64(index) }
  claim if sweep.run_all(empty) returns runs {
    if lab.run(experiment, none) returns alone {
      runs[index].outcome(method).sums_up(alone[Int(method)].tally.history, sweep.last_count)
    }
  }
}

// A single run with --last has the failures and the last-key totals, and so the means, of a sweep
// of that one run. It's also comparable, as the claims about its winner suppose.
pub proof fn single_run_is_as_swept(experiment: Experiment, last_count: LastCount, method: Method) {
  spec sweep = Sweep { slots: experiment.slots, first_seed: experiment.seed, runs: 1, last_count }
  claim if sweep.run_all(experiment.empty) returns runs {
    if lab.run(experiment, last_count) returns trials {
      if Run.of(experiment.seed, trials) returns single {
        single.outcome(method).last_placed == runs[0].outcome(method).last_placed
          and single.outcome(method).failed_keys == runs[0].outcome(method).failed_keys
          and single.is_comparable()
      }
    }
  }
}

pub fn has_enough_seeds(first_seed: u64, runs: RunCount) -> Bool {
  claim result == (first_seed + runs - 1 <= u64.max_value())

  first_seed <= u64.max_value() - u64(runs - 1)
}

// `run` counts from 0.
pub fn Sweep.seed(self, run: Size) -> u64 {
  require run < @runs

  @first_seed + u64(run)
}

// The runs take turns, since a sweep may hold only one run's tables at a time.
pub fn Sweep.run_all(self, empty: Fraction) -> List<Run> {
  claim result.size == @runs, every run in result { run.is_comparable() }
  claim every index, run in result {
    run.seed == @first_seed + index
      and run.is_run_of(Experiment { slots: @slots, empty, seed: run.seed }, @last_count)
  }

  List.filled_by(@runs, run => {
    run_once(Experiment { slots: @slots, empty, seed: @seed(run) }, @last_count)
  })
}

fn run_once(experiment: Experiment, last_count: LastCount) -> Run {
  claim result.is_run_of(experiment, last_count) and result.is_comparable()

  trials = lab.run(experiment, last_count)
  prove every trial: Trial {
    if trial.is_fair(experiment) {
      trial.tally.history == trials[Int(trial.method)].tally.history
    }
  } by {
    if trial.is_fair(experiment) {
      lab.fair_trials_agree(trial, trials[Int(trial.method)], experiment)
    }
  }

  Run.of(experiment.seed, trials)
}

// Takes the trials that `lab.run` returned for the seed and a `last_count`.
pub fn Run.of(seed: u64, trials: [Trial]) -> Run {
  Run { seed, outcomes: trials.map(trial => outcome_of(trial)) }
}

fn outcome_of(trial: Trial) -> Outcome {
  spec history = trial.tally.history
  claim if trial.ending.last_count is some(last_count) {
    result.sums_up(history, last_count)
      and (result.failed_keys > 0 or result.last_placed.keys == min(last_count, history.size))
  }

  Outcome {
    placed: trial.tally.placed,
    last_placed: trial.ending.last_placed,
    failed_keys: trial.tally.failed.keys,
    worst: trial.tally.worst,
  }
}

pub fn Run.outcome(self, method: Method) -> Outcome { @outcomes[Int(method)] }
