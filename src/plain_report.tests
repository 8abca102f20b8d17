// A slow, plain version of the whole lab, which works out what the report should say. It looks at
// one slot at a time, and writes each route down as the key takes it. All that it shares with the
// program is the hash functions, the funnel's layout and the number of keys.
import ./experiment { Experiment }
import ./hashing { Hasher }
import ./layout { Area, Layout }
import ./slots { Key }

// A look at a slot, which is empty if its holder is 0. Only a funnel has more than one area.
pub data Look { area: Int, slot: Int, holder: Int }

pub data Attempt { key: Int, looks: List<Look>, is_placed: Bool }

// One method's attempts, in the order of their keys.
pub data PlainTrial { title: Text, attempts: List<Attempt> }

// Returns the lines that aren't blank, with one space between words.
pub fn unpadded_lines(report: Str) -> List<Text> {
  lines = report.lines().filter(line => not line.is_blank())
  lines.map(line => line.words().list().join(" "))
}

// Returns the report's `unpadded_lines`.
pub fn expected_lines(experiment: Experiment, route_keys: [Int], last_count: Int?) -> List<Text> {
  (size, keys, hasher) = (experiment.slots, experiment.key_count(), Hasher(experiment.seed))
  layout = Layout(size, experiment.empty)
  trials = fill_all(experiment)
  var lines: List<Text> = [
    "Each method gets {keys.with_noun("key")} and {size.with_noun("slot")}, "
      + "with {(size - keys).with_commas()} to spare (seed {experiment.seed}).",
    "A probe is a look at one slot.",
  ]
  lines += summary(trials) + failures(trials) + histograms(trials) + last_insertions(trials, keys)
  if last_count is some(count) { lines += winner(trials, count) }
  lines += occupancy(layout, trials[2])
  for key in route_keys {
    lines += walk(trials[0], key, 1) + walk(trials[1], key, double_step(hasher, Key(key), size))
    lines += descent(trials[2], key, layout)
  }

  if route_keys.is_empty() {
    lines.push("To see a key's routes, add an option such as --key {keys}")
  }

  lines
}

pub fn fill_all(experiment: Experiment) -> List<PlainTrial> {
  (size, hasher) = (experiment.slots, Hasher(experiment.seed))
  layout = Layout(size, experiment.empty)
  [
    fill("linear probing", experiment, (key, probe) => {
      (0, (hasher.choose(key, 0, size) + probe) % size)
    }),
    fill("double hashing", experiment, (key, probe) => {
      (0, (hasher.choose(key, 0, size) + probe * double_step(hasher, key, size)) % size)
    }),
    fill("funnel hashing", experiment, (key, probe) => funnel_probe(layout, hasher, key, probe)),
  ]
}

// `probe` gives the area and the slot of a key's next look, or none if it has run out of them.
fn fill(title: Str, experiment: Experiment, probe: fn(Key, Int) -> (Int, Int)?) -> PlainTrial {
  var holders = List.filled(experiment.slots, 0), attempts = List<Attempt>()
  for key in 1..=experiment.key_count() {
    var attempt = Attempt { key, looks: [], is_placed: false }
    while not attempt.is_placed {
      (area, slot) = probe(Key(key), attempt.looks.size) else break
      attempt.looks.push(Look { area, slot, holder: holders[slot] })
      if holders[slot] == 0 { (holders[slot], attempt.is_placed) = (key, true) }
    }

    attempts.push(attempt)
  }

  PlainTrial { title, attempts }
}

fn double_step(hasher: Hasher, key: Key, size: Int) -> Int {
  var draw = 1
  while (1 + hasher.choose(key, draw, size)).gcd(size) != 1 { draw += 1 }
  1 + hasher.choose(key, draw, size)
}

fn funnel_probe(layout: Layout, hasher: Hasher, key: Key, probe: Int) -> (Int, Int)? {
  (levels, tries) = (layout.levels.size, layout.random_tries)
  var left = probe
  for index, level in layout.levels {
    if left < level.bucket_size {
      return (index, bucket_start(level, hasher, key, index) + left)
    }

    left -= level.bucket_size
  }

  if left < tries {
    return (levels, bucket_start(layout.random_area, hasher, key, levels + left))
  }

  left -= tries
  last = layout.two_choice_area
  if last.buckets == 0 or left == 2 * last.bucket_size { return none }
  (levels + 1, bucket_start(last, hasher, key, levels + tries + left % 2) + left / 2)
}

fn bucket_start(area: Area, hasher: Hasher, key: Key, draw: Int) -> Int {
  area.start + hasher.choose(key, draw, area.buckets) * area.bucket_size
}

pub fn placed(attempts: [Attempt]) -> List<Attempt> {
  attempts.filter(attempt => attempt.is_placed)
}

pub fn probes(attempts: [Attempt]) -> Int { attempts.sum(attempt => attempt.looks.size) }

pub fn mean(attempts: [Attempt]) -> Text {
  if attempts.is_empty() { return "-" }
  hundredths = 100 * probes(attempts) / attempts.size
  tenths = (hundredths + 5) / 10
  "{(tenths / 10).with_commas()}.{tenths % 10}"
}

fn summary(trials: [PlainTrial]) -> List<Text> {
  var lines: List<Text> = ["SUMMARY", "placed failed mean probes most probes for key"]
  for trial in trials {
    good = placed(trial.attempts)
    worst = good.sorted_by(attempt => -attempt.looks.size)[0]
    lines.push(
      "{trial.title} {good.size.with_commas()} {(trial.attempts.size - good.size).with_commas()} "
        + "{mean(good)} {worst.looks.size.with_commas()} {worst.key}"
    )
  }

  lines
}

fn failures(trials: [PlainTrial]) -> List<Text> {
  var lines: List<Text> = ["FAILED INSERTIONS"]
  for trial in trials {
    failed = trial.attempts.filter(attempt => not attempt.is_placed)
    if failed.is_empty() { continue }
    names = failed.first_items(3).map(attempt => "key {attempt.key}").join(", ")
    more = if failed.size > 3 { " and {failed.size - 3} more" } else { "" }
    lines.push(
      "{trial.title}: {failed.size.with_noun("key")} found no room, "
        + "after {probes(failed).with_noun("probe")} in all: {names}{more}."
    )
    lines.push("Those probes are left out of every mean and histogram.")
  }

  if lines.size == 1 { lines.push("None.") }
  lines
}

fn histograms(trials: [PlainTrial]) -> List<Text> {
  var lines: List<Text> = [
    "PROBE HISTOGRAMS",
    "How many keys took that many probes. Each further # is four times as many.",
    "probes linear probing double hashing funnel hashing",
  ]
  costs = trials.map(trial => placed(trial.attempts).map(attempt => attempt.looks.size))
  var low = 1, high = 1
  while costs.any(list => list.any(cost => cost >= low)) {
    label = if low == high { "{low}" } else { "{low.with_commas()}-{high.with_commas()}" }
    cells = costs.map(list => bar(list.count(cost => low <= cost <= high)))
    lines.push("{label} {cells.join(" ")}")
    (low, high) = (high + 1, 2 * high)
  }

  lines
}

fn bar(keys: Int) -> Text {
  if keys == 0 { return "." }
  "{keys.with_commas()} {"#".repeat([1, 4, 16, 64, 256, 1024, 4096].count(mark => mark <= keys))}"
}

fn last_insertions(trials: [PlainTrial], keys: Int) -> List<Text> {
  var lines: List<Text> = [
    "THE LAST INSERTIONS",
    "probes for linear probing double hashing funnel hashing",
  ]
  for length in [10_000, 1000, 100, 10].filter(length => length < keys) {
    means = trials.map(trial => mean(placed(trial.attempts.last_items(length))))
    lines.push("the last {length.with_commas()}, on average {means.join(" ")}")
  }

  for key in max(keys - 9, 1)..=keys {
    lines.push("key {key} {trials.map(trial => cost(trial.attempts[key - 1])).join(" ")}")
  }

  lines
}

fn cost(attempt: Attempt) -> Text {
  count = attempt.looks.size.with_commas()
  if attempt.is_placed { count } else { "failed ({count})" }
}

fn winner(trials: [PlainTrial], last_count: Int) -> List<Text> {
  means = trials.map(trial => mean(placed(trial.attempts.last_items(last_count))))

  // A method that failed a key neither wins nor ties.
  best = lowest(trials.filter(trial => not trial.has_failed()), last_count)
  var lines: List<Text> = [
    "THE WINNER",
    "probes for linear probing double hashing funnel hashing",
    "the last {trials[0].attempts.last_items(last_count).size.with_commas()}, on average {means.join(" ")}",
  ]
  for index, name in ["Linear probing", "Double hashing", "Funnel hashing"] {
    failed = trials[index].attempts.count(attempt => not attempt.is_placed)
    if failed > 0 {
      lines.push("{name} failed {failed.with_noun("key")} in this run, so it can't win.")
    }
  }

  lines + [if best.size == 1 { "The winner is {best[0].title}." } else { "It's a tie." }]
}

fn PlainTrial.has_failed(self) -> Bool { @attempts.any(attempt => not attempt.is_placed) }

fn PlainTrial.last_mean(self, last_count: Int) -> F64? {
  last = placed(@attempts.last_items(last_count))
  if last.is_empty() { none } else { F64(probes(last)) / F64(last.size) }
}

// Returns the trials that share the lowest mean for their last keys.
fn lowest(trials: [PlainTrial], last_count: Int) -> List<PlainTrial> {
  least = trials.filter_map(trial => trial.last_mean(last_count)).min()
  trials.filter(trial => trial.last_mean(last_count) == least)
}

fn named_areas(layout: Layout) -> List<(Text, Area)> {
  var areas = List<(Text, Area)>()
  for index, level in layout.levels { areas.push(("level {index + 1}", level)) }
  areas.push(("random overflow", layout.random_area))
  if layout.two_choice_area.buckets > 0 {
    areas.push(("two-choice overflow", layout.two_choice_area))
  }

  areas
}

fn Attempt.last_look(self) -> Look { @looks[@looks.size - 1] }

fn occupancy(layout: Layout, trial: PlainTrial) -> List<Text> {
  var lines: List<Text> = ["FUNNEL OCCUPANCY", "buckets slots keys full"]
  for index, (name, area) in named_areas(layout) {
    size = area.buckets * area.bucket_size
    keys = placed(trial.attempts).count(attempt => attempt.last_look().area == index)
    marks = max(20 * keys / size, min(keys, 1))
    lines.push(
      "{name} {area.buckets.with_commas()} x {area.bucket_size} {size.with_commas()} "
        + "{keys.with_commas()} {100 * keys / size}.{1000 * keys / size % 10}% "
        + "#".repeat(marks).pad_end(20, '.')
    )
  }

  lines
}

fn outcome(attempt: Attempt) -> Text {
  after = "after {attempt.looks.size.with_noun("probe")}"
  if attempt.is_placed {
    "Placed in slot {attempt.last_look().slot} {after}"
  } else {
    "Failed {after}"
  }
}

fn walk(trial: PlainTrial, key: Int, step: Int) -> List<Text> {
  (title, attempt) = ("ROUTE OF KEY {key} in {trial.title}", trial.attempts[key - 1])
  count = attempt.looks.size
  if count == 1 { return [title, "{outcome(attempt)}."] }

  var lines: List<Text> = [
    title,
    "{outcome(attempt)}, in steps of {step.with_commas()}.",
    "probe slot found",
  ]
  for index, look in attempt.looks[..count - 1].first_items(5) {
    lines.push("{index + 1} {look.slot} key {look.holder}")
  }

  if count > 6 { lines.push("... ... {(count - 6).with_noun("more key")}") }
  lines + ["{count.with_commas()} {attempt.last_look().slot} room"]
}

fn descent(trial: PlainTrial, key: Int, layout: Layout) -> List<Text> {
  attempt = trial.attempts[key - 1]
  var lines: List<Text> = [
    "ROUTE OF KEY {key} in {trial.title}",
    "{outcome(attempt)}.",
    "bucket probes found slots",
  ]
  for index, (name, area) in named_areas(layout) {
    looks = attempt.looks.filter(look => look.area == index)
    last = looks.last() else break
    var bucket = "-", slots = looks.map(look => "{look.slot}").join(", ")
    if index < layout.levels.size {
      bucket = "{(last.slot - area.start) / area.bucket_size}"
      if looks.size > 1 { slots = "{looks[0].slot}-{last.slot}" }
    }

    found = if last.holder == 0 { "room" } else { "full" }
    lines.push("{name} {bucket} {looks.size} {found} {slots}")
  }

  lines
}
