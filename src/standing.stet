// Sums up the runs of one fraction: how each method did, and which won the most.
import ./contest { Run, has_lowest_mean }
import ./experiment { Experiment, LastCount }
import ./lab { Method }
import ./means { Mean, is_mean_of }
import ./sweep { Sweep }
import ./tally { Worst }

part proofs/standing

// How one method did in all the runs. The means are of placed keys only.
pub data Standing {
  failed_keys: Size,
  overall_mean: Mean?,
  last_mean: Mean?,
  best_run: Mean?,
  worst_run: Mean?,
  wins: Size,
  costliest: Costliest?,
}

// The placed key that took the most probes, and the seed of its run.
pub data Costliest { seed: u64, worst: Worst }

pub fn Standing.new(runs: [Run], method: Method) -> Standing {
  claim result.failed_keys == runs.sum(run => run.outcome(method).failed_keys)
  claim is_mean_of(result.overall_mean, runs.map(run => run.outcome(method).placed))
  claim is_mean_of(result.last_mean, runs.map(run => run.outcome(method).last_placed))
  claim if are_comparable(runs) { result.wins == runs_won(runs, method) }

  // A method never wins a run in which it failed a key.
  claim result.wins <= runs.count(run => run.outcome(method).failed_keys == 0)

  // Rounding keeps means in order, so the lowest and the highest can be picked after it.
  run_tenths = runs.filter_map(run => Mean.of([run.outcome(method).last_placed])?.tenths)
  Standing {
    failed_keys: runs.sum(run => run.outcome(method).failed_keys),
    overall_mean: Mean.of(runs.map(run => run.outcome(method).placed)),
    last_mean: Mean.of(runs.map(run => run.outcome(method).last_placed)),
    best_run: run_tenths.min().map(tenths => Mean { tenths }),
    worst_run: run_tenths.max().map(tenths => Mean { tenths }),
    wins: wins(runs, method),
    costliest: costliest(runs, method),
  }
}

// Returns none for a tie.
pub fn most_wins(runs: [Run]) -> Method? {
  claim if are_comparable(runs) {
    every method: Method {
      (result == method) == every other: Method {
        other == method or runs_won(runs, other) < runs_won(runs, method)
      }
    }
  }

  Method.all.first_where(method => {
    Method.all.all(other => other == method or wins(runs, other) < wins(runs, method))
  })
}

fn wins(runs: [Run], method: Method) -> Size {
  claim if are_comparable(runs) { result == runs_won(runs, method) }
  claim result <= runs.count(run => run.outcome(method).failed_keys == 0)

  runs.count(run => run.winner() == method)
}

spec fn are_comparable(runs: [Run]) -> Bool {
  every run in runs { run.is_comparable() }
}

spec fn runs_won(runs: [Run], method: Method) -> Int {
  runs.count(run => has_lowest_mean(run, method))
}

// The runs are in order of seed, so a tie goes to the lowest.
fn costliest(runs: [Run], method: Method) -> Costliest? {
  var found: Costliest? = none
  for run in runs {
    worst = run.outcome(method).worst else continue
    if found is some(earlier) and worst.probes <= earlier.worst.probes { continue }
    found = Costliest { seed: run.seed, worst }
  }

  found
}
