// Repeats the experiment with one seed after another, and keeps a few figures from each run.
import ./contest { Run }
import ./experiment { Experiment, LastCount, Load, SlotCount }
import ./fraction { Fraction }
import ./lab { Method, Trial }

part proofs/sweep

pub type RunCount = Int where 1 <= it <= 10_000

// What's the same for every fraction in a sweep.
pub data Sweep { slots: SlotCount, first_seed: u64, runs: RunCount, last_count: LastCount }
  where has_enough_seeds(first_seed, runs)

pub fn has_enough_seeds(first_seed: u64, runs: RunCount) -> Bool {
  claim result == (first_seed + runs - 1 <= u64.max_value())

  first_seed <= u64.max_value() - u64(runs - 1)
}

// `run` counts from 0.
pub fn Sweep.seed(self, run: Size) -> u64 {
  require run < @runs

  @first_seed + u64(run)
}

pub fn Sweep.load(self, empty: Fraction) -> Load { Load { slots: @slots, empty } }

// The runs take turns, since a sweep may hold only one run's tables at a time.
pub fn Sweep.run_all(self, empty: Fraction) -> List<Run> {
  claim result.size == @runs, every run in result { run.is_comparable() }
  claim every index, run in result {
    run.seed == @first_seed + index
      and run.is_run_of(Experiment { slots: @slots, empty, seed: run.seed }, @last_count)
  }

  List.filled_by(@runs, run => {
    run_once(Experiment { slots: @slots, empty, seed: @seed(run) }, @last_count)
  })
}

fn run_once(experiment: Experiment, last_count: LastCount) -> Run {
  claim result.is_run_of(experiment, last_count) and result.is_comparable()

  trials = lab.run(experiment, last_count)
  prove every trial: Trial {
    if trial.is_fair(experiment) {
      trial.tally.history == trials[Int(trial.method)].tally.history
    }
  } by {
    if trial.is_fair(experiment) {
      lab.fair_trials_agree(trial, trials[Int(trial.method)], experiment)
    }
  }

  Run.of(experiment.seed, trials)
}
