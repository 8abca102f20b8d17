// Lays out the routes of a chosen key as text.
import unicode
import ./funnel { Funnel }
import ./lab { Trial }
import ./route { Probe, Visit, Walk }
import ./slots { Key }

pub fn render(key: Key, trials: [Trial]) -> Text {
  routes = trials.map(trial => {
    "ROUTE OF KEY {key} in {trial.method.title}\n" + match trial.table {
      :classic(classic) => walk_text(route.walk(classic, key))
      :funnel(funnel) => descent_text(funnel, route.descent(funnel, key))
    }
  })

  routes.join("\n")
}

fn walk_text(walk: Walk) -> Text {
  last = walk.last_probe
  if last.number == 1 { return "Placed in slot {last.slot} after 1 probe.\n" }

  var rows: List<List<Text>> = [["probe", "slot", "found"]]
  for probe in walk.first_probes { rows.push(probe_row(probe, "key {probe.holder}")) }
  skipped = last.number - walk.first_probes.size - 1
  if skipped > 0 { rows.push(["...", "...", skipped.with_noun("more key")]) }
  rows.push(probe_row(last, "room"))

  "Placed in slot {last.slot} after {last.number.with_noun("probe")}, "
    + "in steps of {walk.step.with_commas()}.\n"
    + unicode.format_table(rows, [:right, :right])
}

fn probe_row(probe: Probe, found: Str) -> List<Text> {
  [probe.number.with_commas(), "{probe.slot}", found]
}

fn descent_text(funnel: Funnel, visits: [Visit]) -> Text {
  var rows: List<List<Text>> = [["", "bucket", "probes", "found", "slots"]]
  for visit in visits {
    rows.push([
      funnel.layout.area_name(visit.area),
      visit.bucket.map(bucket => "{bucket}") else "-",
      "{visit.slots.size}",
      if visit.is_found { "room" } else { "full" },
      slots_text(visit),
    ])
  }

  probes = visits.sum(visit => visit.slots.size).with_noun("probe")
  outcome = match visits.first_where(visit => visit.is_found) {
    some(visit) => "Placed in slot {visit.slots[visit.slots.size - 1]} after {probes}.\n"
    none => "Failed after {probes}.\n"
  }

  outcome + unicode.format_table(rows, [:left, :right, :right])
}

// A bucket's slots are side by side, so they're shown as a range.
fn slots_text(visit: Visit) -> Text {
  slots = visit.slots
  if visit.bucket is not none and slots.size > 1 { return "{slots[0]}-{slots[slots.size - 1]}" }
  slots.map(slot => "{slot}").join(", ")
}
