// Runs a sweep and lays out its results as CSV, which is handed to `emit` a fraction at a time. No
// field needs quotes, since a fraction has only digits, points, slashes and percent signs.
import ./contest { Outcome }
import ./fraction { TypedFraction }
import ./lab { Method }
import ./means { Mean }
import ./sweep { Sweep }

const header = "slots,empty,spare,seed,method,placed,failed,probes,last_placed,last_probes,last_mean,most_probes,for_key\n"

pub fn write<E>(sweep: Sweep, fractions: [TypedFraction], emit: fn(Str) fails E) {
  emit(header)
  for empty in fractions {
    spare = sweep.load(empty.value).spare_slots()
    var lines = ""
    for run in sweep.run_all(empty.value) {
      for method in Method.all {
        lines.add("{sweep.slots},{empty.text},{spare},{run.seed},{method.title},")
        lines.add("{figures(run.outcome(method))}\n")
      }
    }

    emit(lines)
  }
}

fn figures(outcome: Outcome) -> Text {
  Outcome { placed, last_placed, failed_keys, worst } = outcome
  last_mean = Mean.of([last_placed])?.without_commas() else ""
  costliest = worst.map(found => "{found.probes},{found.key}") else ","
  "{placed.keys},{failed_keys},{placed.probes},"
    + "{last_placed.keys},{last_placed.probes},{last_mean},{costliest}"
}
