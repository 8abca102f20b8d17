// The command line: reads the options, runs the experiment and prints the report.
import cli
import io
import ./experiment { Experiment, SlotCount }
import ./fraction { Fraction }
import ./lab
import ./report

// Fills hash tables almost completely, and compares what linear probing, double hashing and funnel
// hashing pay for it.
data Options {
  slots: SlotCount = 1_000_000,                                    // the size of each table
  empty: Fraction = Fraction { numerator: 1, denominator: 1000 },  // how much to leave empty
  seed: u64 = 1,                                                   // chooses the hash functions
}

Options is cli.Cli {
  slots as "-n --slots", empty as "-e --empty FRACTION", seed as "-s --seed"
}

fn main() -> u8 {
  options = cli.read<Options>("tablelab") catch e { return cli.report(e) }
  experiment = Experiment { slots: options.slots, empty: options.empty, seed: options.seed }
  trials = lab.run(experiment)
  io.write_stdout(report.render(experiment, trials)) catch e {
    return io.report(1, "tablelab: the report is incomplete: {e}")
  }

  0
}
