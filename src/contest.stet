// One run as a contest between the methods: the figures that are kept of each, and which one won.
// A single run's report and a sweep both get their winners here.
import ./experiment { Experiment }
import ./lab { Method, Trial }
import ./slots { Insertion }
import ./tally { Total, Worst, failed_in, is_worst_in, placed_in }

// What's kept of a trial once its table is gone.
pub data Outcome { placed: Total, last_placed: Total, failed_keys: Size, worst: Worst? }

// It has an outcome for each method, in the order of `Method.all`.
pub data Run { seed: u64, outcomes: List<Outcome> } where outcomes.size == Method.all.size

// Takes the trials that `lab.run` returned for the seed and a `last_count`.
pub fn Run.of(seed: u64, trials: [Trial]) -> Run {
  Run { seed, outcomes: trials.map(trial => outcome_of(trial)) }
}

fn outcome_of(trial: Trial) -> Outcome {
  spec history = trial.tally.history
  claim if trial.ending.last_count is some(last_count) {
    result.sums_up(history, last_count)
      and (result.failed_keys > 0 or result.last_placed.keys == min(last_count, history.size))
  }

  Outcome {
    placed: trial.tally.placed,
    last_placed: trial.ending.last_placed,
    failed_keys: trial.tally.failed.keys,
    worst: trial.tally.worst,
  }
}

pub fn Run.outcome(self, method: Method) -> Outcome { @outcomes[Int(method)] }

// Returns none for a tie.
pub fn Run.winner(self) -> Method? {
  claim if @is_comparable() {
    every method: Method { (result == method) == has_lowest_mean(self, method) }
  }

  // A method never wins a run in which it failed a key.
  claim if result is some(method) { @outcome(method).failed_keys == 0 }

  Method.all.first_where(method => {
    Method.all.all(other => other == method or beats(@outcome(method), @outcome(other)))
  })
}

// Methods that failed no key have placed the same last keys, so their probes compare as their exact
// means do.
fn beats(outcome: Outcome, other: Outcome) -> Bool {
  outcome.failed_keys == 0
    and (other.failed_keys > 0 or outcome.last_placed.probes < other.last_placed.probes)
}

// Whether the method failed no key, and has a lower last-key mean than any other that failed none.
pub spec fn has_lowest_mean(run: Run, method: Method) -> Bool {
  own = run.outcome(method)
  own.failed_keys == 0 and every other: Method {
    rival = run.outcome(other)
    if other != method and rival.failed_keys == 0 {
      own.last_placed.probes * rival.last_placed.keys
        < rival.last_placed.probes * own.last_placed.keys
    }
  }
}

// Whether the methods that failed no key all placed as many last keys, and at least one.
pub spec fn Run.is_comparable(self) -> Bool {
  every one in @outcomes {
    every other in @outcomes {
      if one.failed_keys == 0 and other.failed_keys == 0 {
        0 < one.last_placed.keys == other.last_placed.keys
      }
    }
  }
}

// Whether these are the figures for the insertions, with failures kept out of all but their count.
pub spec fn Outcome.sums_up(self, history: [Insertion], last_count: Int) -> Bool {
  @placed.is_total_of(placed_in(history))
    and @last_placed.is_total_of(
      placed_in(history[history.size - min(max(last_count, 0), history.size)..])
    )
    and @failed_keys == failed_in(history).size
    and is_worst_in(history, @worst)
}

// Whether these would be the figures of any fair trial of the experiment.
pub spec fn Run.is_run_of(self, experiment: Experiment, last_count: Int) -> Bool {
  @seed == experiment.seed and every trial: Trial {
    if trial.is_fair(experiment) {
      @outcome(trial.method).sums_up(trial.tally.history, last_count)
    }
  }
}
