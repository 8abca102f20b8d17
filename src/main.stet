// The command line: reads the options, runs the experiment and prints the report.
import cli
import io
import ./experiment { Experiment, SlotCount }
import ./fraction { Fraction }
import ./lab
import ./report
import ./slots { Key }

// Fills hash tables almost completely, and compares what linear probing, double hashing and funnel
// hashing pay for it.
data Options {
  slots: SlotCount = 1_000_000,                                    // the size of each table
  empty: Fraction = Fraction { numerator: 1, denominator: 1000 },  // how much to leave empty
  seed: u64 = 1,                                                   // chooses the hash functions
  keys: List<Int>,                                                 // show the routes of the Nth key
}

Options is cli.Cli {
  slots as "-n --slots", empty as "-e --empty FRACTION", seed as "-s --seed", keys as "-k --key N"
}

// This list has no clock and no random numbers, since the same options have to give the same
// report.
fn main() -> u8 uses settings, Console, Exit.quit, Log, Stdout.write_unbuffered {
  options = cli.read<Options>("tablelab") catch e { return cli.report(e) }
  experiment = Experiment { slots: options.slots, empty: options.empty, seed: options.seed }
  last_key = experiment.key_count()
  if not options.keys.all(key => 1 <= key <= last_key) {
    return cli.report(cli.invalid("tablelab", "--key must be 1 to {last_key}, the number of keys"))
  }

  trials = lab.run(experiment)
  text = report.render(experiment, trials, options.keys.map(key => Key(key)))
  io.write_stdout(text) catch e {
    return io.report(1, "tablelab: the report is incomplete: {e}")
  }

  0
}
