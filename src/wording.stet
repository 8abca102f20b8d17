// The words and rows that a single run's report and a sweep's have in common.
import ./lab { Method }

pub const probe_definition = "A probe is a look at one slot.\n"

pub fn last_mean_label(keys: Size) -> Text { "the last {keys.with_commas()}, on average" }

// The top row of a table that has a column for each method.
pub fn titles(corner: Str) -> List<Text> { row(corner, Method.all, method => "{method.title}") }

// A label, and then a cell for each method.
pub fn row<T>(label: Str, columns: [T], cell: fn(T) -> Text) -> List<Text> {
  ["{label}"] + columns.map(cell)
}
