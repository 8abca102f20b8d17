// Mean numbers of probes, which are shown to one decimal place.
import ./tally { Total }

pub data Mean { tenths: Size }

// Whether it's all the probes over all the keys, rounded half up, or none if there are no keys.
pub spec fn is_mean_of(mean: Mean?, totals: [Total]) -> Bool {
  (keys, probes) = (totals.sum(total => total.keys), totals.sum(total => total.probes))
  Mean { tenths } = mean else return keys == 0
  (2 * tenths - 1) * keys <= 20 * probes < (2 * tenths + 1) * keys
}

// Pools the totals' keys, and rounds half up. Returns none if there are no keys.
pub fn Mean.of(totals: [Total]) -> Mean? {
  claim is_mean_of(result, totals)

  keys = totals.sum(total => total.keys)
  if keys == 0 { return none }

  // The probes of 10,000 of the largest tables would overflow an Int here.
  probes = totals.sum(total => i128(total.probes))
  Mean { tenths: Int((20 * probes + keys) / (2 * keys)) }
}

// For a report, with commas between the thousands.
pub fn text(mean: Mean?) -> Text {
  Mean { tenths } = mean else return "-"
  "{(tenths / 10).with_commas()}.{tenths % 10}"
}

pub fn Mean.without_commas(self) -> Text { "{@tenths / 10}.{@tenths % 10}" }
