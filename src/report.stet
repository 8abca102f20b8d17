// Lays out the results as text. Counts have commas, but the numbers of keys and slots don't, so
// that they can be copied to the command line.
import ./experiment { Experiment }

pub fn heading(experiment: Experiment) -> Text {
  keys = experiment.key_count()
  "Each method gets {keys.with_noun("key")} and {experiment.slots.with_noun("slot")}, "
    + "with {(experiment.slots - keys).with_commas()} to spare (seed {experiment.seed}).\n"
}
