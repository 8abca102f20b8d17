// Runs a sweep and lays out its results as text. Each fraction's are handed to `emit` as soon as
// they're ready, since a sweep can take a long time.
import unicode
import ./fraction { TypedFraction }
import ./lab { Method }
import ./means
import ./standing { Standing }
import ./sweep { Sweep }
import ./theory
import ./wording { last_mean_label, probe_definition, row, titles }

pub fn write<E>(sweep: Sweep, fractions: [TypedFraction], emit: fn(Str) fails E) {
  emit(heading(sweep))
  var closing: List<List<Text>> = [titles("empty") + ["failed", "most wins"]]
  for empty in fractions {
    runs = sweep.run_all(empty.value)
    standings = Method.all.map(method => Standing(runs, method))
    emit("\n" + fraction_table(sweep, empty, standings))
    closing.push(closing_row(empty, standings, standing.most_wins(runs)))
  }

  emit(
    "\nTHE LAST KEYS, ON AVERAGE\n"
      + unicode.format_table(closing, [:left, :right, :right, :right, :right, :left])
  )
}

fn heading(sweep: Sweep) -> Text {
  (first, last) = (sweep.first_seed, sweep.seed(sweep.runs - 1))
  seeds = if first == last { "seed {first}" } else { "seeds {first} to {last}" }
  "Each method gets {sweep.slots.with_noun("slot")}, "
    + "in {sweep.runs.with_noun("run")} for each fraction ({seeds}).\n"
    + probe_definition
}

// Seeds and keys have no commas, so that they can be copied to the command line.
fn fraction_table(sweep: Sweep, empty: TypedFraction, standings: [Standing]) -> Text {
  load = sweep.load(empty.value)
  (keys, compared_keys) = (load.key_count(), load.compared_keys(sweep.last_count))
  costliest = standings.map(each => each.costliest)
  predictions = Method.all.map(method => theory.predict(method, load.slots, keys, compared_keys))
  rows: List<List<Text>> = [
    titles(""),
    row("failed keys", standings, each => each.failed_keys.with_commas()),
    row("all keys, on average", standings, each => means.text(each.overall_mean)),
    row(last_mean_label(compared_keys), standings, each => means.text(each.last_mean)),
    row("  in theory", predictions, prediction => means.text(prediction)),
    row("  in the best run", standings, each => means.text(each.best_run)),
    row("  in the worst run", standings, each => means.text(each.worst_run)),
    row("runs won", standings, each => each.wins.with_commas()),
    row("most probes", costliest, each => each?.worst.probes.with_commas() else "-"),
    row("  with seed", costliest, each => each.map(found => "{found.seed}") else "-"),
    row("  for key", costliest, each => each.map(found => "{found.worst.key}") else "-"),
  ]

  "EMPTY {empty.text}: {keys.with_noun("key")}, {load.spare_slots().with_commas()} to spare\n"
    + unicode.format_table(rows, [:left, :right, :right, :right])
}

fn closing_row(empty: TypedFraction, standings: [Standing], leader: Method?) -> List<Text> {
  failed_keys = standings.sum(each => each.failed_keys)
  row(empty.text, standings, each => means.text(each.last_mean))
    + [failed_keys.with_commas(), leader.map(method => "{method.title}") else "tie"]
}
