// Lays out the results as text. Counts have commas, but the numbers of keys and slots don't, so
// that they can be copied to the command line.
import unicode
import ./contest { Run }
import ./experiment { Experiment, LastCount }
import ./funnel { Funnel }
import ./lab { Method, Trial }
import ./means { Mean }
import ./route_report
import ./slots { Insertion, Key }
import ./tally { Total }
import ./wording { last_mean_label, probe_definition, row, titles }

const bar_width = 20

// Takes the trials that `lab.run` returned for the experiment and the `last_count`. Without a
// `last_count`, the report names no winner.
pub fn render(
  experiment: Experiment,
  last_count: LastCount?,
  trials: [Trial],
  route_keys: [Key],
) -> Text {
  var sections: List<Text> = [
    heading(experiment),
    summary(trials),
    failures(trials),
    histograms(trials),
    last_insertions(trials),
  ]
  if last_count is some(count) { sections.push(winner(experiment, count, trials)) }
  for trial in trials {
    if trial.table is :funnel(funnel) { sections.push(occupancy(funnel)) }
  }

  for key in route_keys { sections.push(route_report.render(key, trials)) }
  if route_keys.is_empty() {
    sections.push("To see a key's routes, add an option such as --key {experiment.key_count()}\n")
  }

  sections.join("\n")
}

fn heading(experiment: Experiment) -> Text {
  load = experiment.load()
  "Each method gets {load.key_count().with_noun("key")} and {load.slots.with_noun("slot")}, "
    + "with {load.spare_slots().with_commas()} to spare (seed {experiment.seed}).\n"
    + probe_definition
}

fn summary(trials: [Trial]) -> Text {
  var rows: List<List<Text>> = [["", "placed", "failed", "mean probes", "most probes", "for key"]]
  for trial in trials {
    (placed, worst) = (trial.tally.placed, trial.tally.worst)
    rows.push([
      trial.method.title,
      placed.keys.with_commas(),
      trial.tally.failed.keys.with_commas(),
      mean(placed),
      worst.map(found => found.probes.with_commas()) else "-",
      worst.map(found => "{found.key}") else "-",
    ])
  }

  "SUMMARY\n" + unicode.format_table(rows, [:left, :right, :right, :right, :right, :right])
}

fn failures(trials: [Trial]) -> Text {
  var text = "FAILED INSERTIONS\n"
  for trial in trials {
    (failed, named) = (trial.tally.failed, trial.tally.first_failed)
    if failed.keys == 0 { continue }
    text.add("{trial.method.title}: {failed.keys.with_noun("key")} found no room, ")
    text.add("after {failed.probes.with_noun("probe")} in all: ")
    text.add(named.map(key => "key {key}").join(", "))
    if failed.keys > named.size {
      text.add(" and {(failed.keys - named.size).with_commas()} more")
    }

    text.add(".\nThose probes are left out of every mean and histogram.\n")
  }

  if trials.all(trial => trial.tally.failed.keys == 0) { text.add("None.\n") }
  text
}

fn histograms(trials: [Trial]) -> Text {
  count_width = trials.map(trial => trial.tally.placed.keys.with_commas().size).max() else 0
  var rows: List<List<Text>> = [titles("probes")]
  for bin in 0..tally.bin_count {
    (low, high) = tally.bin_range(bin)
    if trials.all(trial => low > (trial.tally.worst?.probes else 0)) { break }
    label = if low == high { "{low}" } else { "{low.with_commas()}-{high.with_commas()}" }
    rows.push(row(label, trials, trial => histogram_cell(trial.tally.histogram[bin], count_width)))
  }

  "PROBE HISTOGRAMS\nHow many keys took that many probes. Each further # is four times as many.\n"
    + unicode.format_table(rows, [:right])
}

// The bar's scale is logarithmic, because the few expensive keys are the interesting ones.
fn histogram_cell(keys: Size, count_width: Size) -> Text {
  if keys == 0 { return ".".pad_start(count_width) }
  "{keys.with_commas().pad_start(count_width)} {"#".repeat(keys.bit_width().ceil_div(2))}"
}

// The trials had the same keys, so their stretches and last keys line up.
fn last_insertions(trials: [Trial]) -> Text {
  var rows: List<List<Text>> = [titles("probes for")]
  for index, stretch in trials[0].ending.stretches {
    label = last_mean_label(stretch.length)
    rows.push(row(label, trials, trial => mean(trial.ending.stretches[index].placed)))
  }

  for index, (key, _) in trials[0].ending.insertions {
    rows.push(row("key {key}", trials, trial => cost(trial.ending.insertions[index].1)))
  }

  "THE LAST INSERTIONS\n" + unicode.format_table(rows, [:left, :right, :right, :right])
}

fn cost(insertion: Insertion) -> Text {
  probes = insertion.probes.with_commas()
  if insertion.slot is none { "failed ({probes})" } else { probes }
}

// The figures are the ones that a sweep keeps of the same run.
fn winner(experiment: Experiment, last_count: LastCount, trials: [Trial]) -> Text {
  run = Run.of(experiment.seed, trials)
  compared_keys = experiment.load().compared_keys(last_count)
  rows: List<List<Text>> = [
    titles("probes for"),
    row(last_mean_label(compared_keys), run.outcomes, outcome => mean(outcome.last_placed)),
  ]

  "THE WINNER\n" + unicode.format_table(rows, [:left, :right, :right, :right]) + verdict(run)
}

// Says which methods can't win, since the means don't show that, and then which one did.
fn verdict(run: Run) -> Text {
  var text = ""
  for method in Method.all {
    failed_keys = run.outcome(method).failed_keys
    if failed_keys == 0 { continue }
    name = method.title[..1].upper_ascii() + method.title[1..]
    text.add("{name} failed {failed_keys.with_noun("key")} in this run, so it can't win.\n")
  }

  text + match run.winner() {
    some(method) => "The winner is {method.title}.\n"
    none => "It's a tie.\n"
  }
}

fn occupancy(funnel: Funnel) -> Text {
  var rows: List<List<Text>> = [["", "buckets", "slots", "keys", "full"]]
  for index, area in funnel.layout.areas() {
    if area.size() == 0 { continue }
    keys = funnel.slots.count_keys(area.start, area.end())
    rows.push([
      funnel.layout.area_name(index),
      "{area.buckets.with_commas()} x {area.bucket_size}",
      area.size().with_commas(),
      keys.with_commas(),
      percent(keys, area.size()),
      gauge(keys, area.size()),
    ])
  }

  "FUNNEL OCCUPANCY\n" + unicode.format_table(rows, [:left, :right, :right, :right, :right])
}

// This rounds down, so that only an area with no room left is 100%.
fn percent(keys: Size, slots: Size) -> Text {
  tenths = 1000 * keys / slots
  "{tenths / 10}.{tenths % 10}%"
}

// Only a full area has a solid bar, and only an empty one has no #.
fn gauge(keys: Size, slots: Size) -> Text {
  filled = if keys == 0 { 0 } else { max(1, bar_width * keys / slots) }
  "#".repeat(filled) + ".".repeat(bar_width - filled)
}

// The mean number of probes, to one decimal place.
fn mean(total: Total) -> Text { means.text(Mean.of([total])) }
