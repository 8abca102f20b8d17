// Lays out the results as text. Counts have commas, but the numbers of keys and slots don't, so
// that they can be copied to the command line.
import unicode
import ./experiment { Experiment }
import ./lab { Trial }
import ./tally { Total }

pub fn render(experiment: Experiment, trials: [Trial]) -> Text {
  [heading(experiment), summary(trials), failures(trials)].join("\n")
}

fn heading(experiment: Experiment) -> Text {
  keys = experiment.key_count()
  "Each method gets {keys.with_noun("key")} and {experiment.slots.with_noun("slot")}, "
    + "with {(experiment.slots - keys).with_commas()} to spare (seed {experiment.seed}).\n"
    + "A probe is a look at one slot.\n"
}

fn summary(trials: [Trial]) -> Text {
  var rows: List<List<Text>> = [["", "placed", "failed", "mean probes", "most probes", "for key"]]
  for trial in trials {
    tally = trial.tally
    rows.push([
      trial.method.title,
      tally.placed.keys.with_commas(),
      tally.failed.keys.with_commas(),
      mean(tally.placed),
      tally.worst.map(worst => worst.probes.with_commas()) else "-",
      tally.worst.map(worst => "{worst.key}") else "-",
    ])
  }

  "SUMMARY\n" + unicode.format_table(rows, [:left, :right, :right, :right, :right, :right])
}

fn failures(trials: [Trial]) -> Text {
  var text = "FAILED INSERTIONS\n"
  for trial in trials {
    (failed, named) = (trial.tally.failed, trial.tally.first_failed)
    if failed.keys == 0 { continue }
    text.add("{trial.method.title}: {failed.keys.with_noun("key")} found no room, ")
    text.add("after {failed.probes.with_noun("probe")} in all: ")
    text.add(named.map(key => "key {key}").join(", "))
    if failed.keys > named.size {
      text.add(" and {(failed.keys - named.size).with_commas()} more")
    }

    text.add(".\nThose probes are left out of every mean and histogram.\n")
  }

  if trials.all(trial => trial.tally.failed.keys == 0) { text.add("None.\n") }
  text
}

// The mean number of probes, to one decimal place.
fn mean(total: Total) -> Text {
  if total.keys == 0 { return "-" }
  tenths = (20 * total.probes + total.keys) / (2 * total.keys)
  "{(tenths / 10).with_commas()}.{tenths % 10}"
}
