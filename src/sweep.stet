// Repeats the experiment with one seed after another, and keeps a few figures from each run.
import ./experiment { Experiment, SlotCount }
import ./fraction { Fraction }
import ./lab { Method, Trial }
import ./tally { Total, Worst }

pub type RunCount = Int where 1 <= it <= 10_000
pub type LastCount = Int where 1 <= it <= 4_294_967_295

// What's the same for every fraction in a sweep.
pub data Sweep { slots: SlotCount, first_seed: u64, runs: RunCount, last_keys: LastCount }
  where has_enough_seeds(first_seed, runs)

// What's kept of a trial once its table is gone.
pub data Outcome { placed: Total, last_placed: Total, failed_keys: Size, worst: Worst? }

// It has an outcome for each method, in the order of `Method.all`.
pub data Run { seed: u64, outcomes: List<Outcome> } where outcomes.size == Method.all.size

pub fn has_enough_seeds(first_seed: u64, runs: RunCount) -> Bool {
  first_seed <= u64.max_value() - u64(runs - 1)
}

// `run` counts from 0.
pub fn Sweep.seed(self, run: Size) -> u64 {
  require run < @runs

  @first_seed + u64(run)
}

// The runs take turns, since a sweep may hold only one run's tables at a time.
pub fn Sweep.run_all(self, empty: Fraction) -> List<Run> {
  List.filled_by(@runs, run => {
    run_once(Experiment { slots: @slots, empty, seed: @seed(run) }, @last_keys)
  })
}

fn run_once(experiment: Experiment, last_keys: LastCount) -> Run {
  trials = lab.run(experiment, last_keys)
  Run { seed: experiment.seed, outcomes: trials.map(trial => outcome_of(trial)) }
}

fn outcome_of(trial: Trial) -> Outcome {
  Outcome {
    placed: trial.tally.placed,
    last_placed: trial.ending.chosen.placed,
    failed_keys: trial.tally.failed.keys,
    worst: trial.tally.worst,
  }
}

pub fn Run.outcome(self, method: Method) -> Outcome { @outcomes[Int(method)] }
