// The command line: reads the options, runs the experiment and prints the report.
import cli
import io
import ./experiment { Experiment, LastCount, SlotCount }
import ./fraction { Fraction, FractionList }
import ./lab
import ./report
import ./slots { Key }
import ./sweep { RunCount, Sweep }
import ./sweep_csv
import ./sweep_report

// These aren't the fields' defaults, since an option that doesn't apply is refused with any value.
const default_empty = Fraction { numerator: 1, denominator: 1000 }
const default_runs = 10
const default_last_count = 10

// Fills hash tables almost completely, and compares what linear probing, double hashing and funnel
// hashing pay for it. With --last, a single run names its winner, which is never a method that
// failed a key. A sweep compares the last 10 keys by default.
// To see how the cost grows as a table fills, try a sweep:
// tablelab --slots 50000 --sweep 10%,0.01,1/2000 --runs 4
// A sweep's theory is for large tables, and overstates linear probing in nearly full ones.
// It overstates double hashing too when very few slots are spare.
// The funnel is laid out afresh for each size and fraction, in whole buckets, so a small table may
// fail more keys with more room. A single run shows the layout.
data Options {
  slots: SlotCount = 1_000_000,  // the size of each table
  empty: Fraction?,              // how much to leave empty (1/1000 by default)
  seed: u64 = 1,                 // chooses the hash functions
  keys: List<Int>,               // show the routes of the Nth key
  sweep: List<FractionList>,     // compare these fractions left empty, with commas between them
  runs: RunCount?,               // how many seeds a sweep tries, from --seed up, 10 by default
  last_count: LastCount?,        // how many last keys a single run or a sweep compares
  csv: Bool,                     // print a sweep's data for plotting, in place of its report
}
  where sweep.is_empty() or empty is none, "--empty can't be used with --sweep",
    sweep.is_empty() or keys.is_empty(), "--key can't be used with --sweep",
    not sweep.is_empty() or runs is none, "--runs needs --sweep",
    not sweep.is_empty() or not csv, "--csv needs --sweep"

Options is cli.Cli {
  slots as "-n --slots",
  empty as "-e --empty FRACTION",
  seed as "-s --seed",
  keys as "-k --key N",
  sweep as "--sweep FRACTIONS",
  runs as "--runs R",
  last_count as "--last L"
}

// This list has no clock and no random numbers, since the same options have to give the same
// report.
fn main() -> u8 uses settings, Console, Exit.quit, Log, Stdout.write_unbuffered {
  options = cli.read<Options>("tablelab") catch e { return cli.report(e) }
  match options.sweep {
    [] => print_experiment(options)
    else => print_sweep(options)
  } catch e {
    return match e {
      cli.Error(refusal) => cli.report(refusal)
      io.Error(reason) => io.report(1, "tablelab: the report is incomplete: {reason}")
    }
  }

  0
}

fn print_experiment(options: Options) {
  empty = options.empty else default_empty
  experiment = Experiment { slots: options.slots, empty, seed: options.seed }
  key_count = experiment.key_count()
  if not options.keys.all(key => 1 <= key <= key_count) {
    fail cli.invalid("tablelab", "--key must be 1 to {key_count}, the number of keys")
  }

  trials = lab.run(experiment, options.last_count)
  route_keys = options.keys.map(key => Key(key))
  io.write_stdout(report.render(experiment, options.last_count, trials, route_keys))
}

fn print_sweep(options: Options) {
  runs = options.runs else default_runs
  if not sweep.has_enough_seeds(options.seed, runs) {
    fail cli.invalid("tablelab", "--runs {runs} would pass the largest seed, {u64.max_value()}")
  }

  last_count = options.last_count else default_last_count
  plan = Sweep { slots: options.slots, first_seed: options.seed, runs, last_count }
  fractions = options.sweep.flat_map(list => list.items)
  if options.csv {
    sweep_csv.write(plan, fractions, text => io.write_stdout(text))
  } else {
    sweep_report.write(plan, fractions, text => io.write_stdout(text))
  }
}
