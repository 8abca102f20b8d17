// A slow, plain version of the sweep, which keeps every attempt of every run of the plain lab.
import ./experiment { Experiment }
import ./fraction { Fraction }
import ./plain_report { Attempt, mean, placed, probes }
import ./sweep { Sweep }

const titles: List<Text> = ["linear probing", "double hashing", "funnel hashing"]

// One method's attempts with one seed.
data Filling { seed: u64, all: List<Attempt>, last: List<Attempt> }

fn Filling.failed(self) -> Int { @all.count(attempt => not attempt.is_placed) }

// Returns a list for each method, with a filling for each seed.
fn fill(plan: Sweep, empty: Fraction) -> List<List<Filling>> {
  var methods = List.filled(3, List<Filling>())
  for step in 0..plan.runs {
    seed = plan.first_seed + u64(step)
    for method, trial in plain_report.fill_all(Experiment { slots: plan.slots, empty, seed }) {
      last = copy trial.attempts.last_items(plan.last_count)
      methods[method].push(Filling { seed, all: trial.attempts, last })
    }
  }

  methods
}

pub fn expected_csv(plan: Sweep, fractions: [Fraction]) -> Text {
  var text = "slots,empty,spare,seed,method,placed,failed,probes,"
    + "last_placed,last_probes,last_mean,most_probes,for_key\n"
  for empty in fractions {
    methods = fill(plan, empty)
    for step in 0..plan.runs {
      for method, title in titles {
        filling = methods[method][step]
        (all, last) = (placed(filling.all), placed(filling.last))
        (most, _, key) = costliest([filling])
        last_mean = mean(last).replace(",", "").replace("-", "")
        text.add("{plan.slots},{empty},{plan.slots - filling.all.size},{filling.seed},{title},")
        text.add("{all.size},{filling.failed()},{probes(all)},")
        text.add("{last.size},{probes(last)},{last_mean},{most},{key}\n")
      }
    }
  }

  text
}

// Takes the report's `unpadded_lines`. At a boundary the theory may go either way, so it's worked
// out a hair low and a hair high. Every other word is the same in both.
pub fn check_report(lines: [Text], plan: Sweep, fractions: [Fraction]) {
  (low, high) = (report(plan, fractions, 1.0 - 1e-12), report(plan, fractions, 1.0 + 1e-12))
  expect lines.size == low.size
  for index, line in lines {
    (words, lows, highs) =
      (line.words().list(), low[index].words().list(), high[index].words().list())
    expect words.size == lows.size
    for at, word in words { expect word == lows[at] or word == highs[at] }
  }
}

fn report(plan: Sweep, fractions: [Fraction], theory_scale: F64) -> List<Text> {
  seeds = if plan.runs == 1 {
    "seed {plan.first_seed}"
  } else {
    "seeds {plan.first_seed} to {plan.first_seed + u64(plan.runs - 1)}"
  }

  var lines: List<Text> = [
    "Each method gets {plan.slots.with_noun("slot")}, in {plan.runs.with_noun("run")} for each fraction ({seeds}).",
    "A probe is a look at one slot.",
  ]
  var closing: List<Text> = [
    "THE LAST KEYS, ON AVERAGE",
    "empty {titles.join(" ")} failed most wins",
  ]
  for empty in fractions {
    methods = fill(plan, empty)
    (keys, last) = (methods[0][0].all.size, methods[0][0].last)
    failed = methods.map(runs => runs.sum(run => run.failed()))
    last_means = cells(methods, runs => mean(runs.flat_map(run => placed(run.last))))
    linear = theory(plan.slots, last, d => theory_scale * (1.0 + 1.0 / (d * d)) / 2.0)
    double = theory(plan.slots, last, d => theory_scale / d)
    wins = count_wins(methods)
    lines += [
      "EMPTY {empty}: {keys.with_noun("key")}, {(plan.slots - keys).with_commas()} to spare",
      titles.join(" "),
      "failed keys {cells(failed, count => count.with_commas())}",
      "all keys, on average {cells(methods, runs => mean(runs.flat_map(run => placed(run.all))))}",
      "the last {last.size.with_commas()}, on average {last_means}",
      "in theory {linear} {double} -",
      "in the best run {cells(methods, runs => ranked_means(runs).first() else "-")}",
      "in the worst run {cells(methods, runs => ranked_means(runs).last() else "-")}",
      "runs won {cells(wins, count => count.with_commas())}",
      "most probes {cells(methods, runs => costliest(runs).0.with_commas())}",
      "with seed {cells(methods, runs => "{costliest(runs).1}")}",
      "for key {cells(methods, runs => "{costliest(runs).2}")}",
    ]
    leaders = [0, 1, 2].filter(method => wins[method] == wins.max())
    leader = if leaders.size == 1 { titles[leaders[0]] } else { "tie" }
    closing.push("{empty} {last_means} {failed.sum().with_commas()} {leader}")
  }

  lines + closing
}

fn cells<T>(methods: [T], cell: fn(T) -> Text) -> Text { methods.map(cell).join(" ") }

fn theory(slots: Int, last: [Attempt], formula: fn(F64) -> F64) -> Text {
  sum = last.sum(attempt => formula(F64(slots - attempt.key + 1) / F64(slots)))
  if sum / F64(last.size) > F64(slots) { return "-" }
  (sum / F64(last.size)).to_fixed(1).with_commas()
}

fn Filling.last_mean(self) -> F64 { F64(probes(placed(@last))) / F64(placed(@last).size) }

fn ranked_means(runs: [Filling]) -> List<Text> {
  runs
    .filter(run => not placed(run.last).is_empty())
    .sorted_by(run => run.last_mean())
    .map(run => mean(placed(run.last)))
}

fn count_wins(methods: [List<Filling>]) -> List<Int> {
  var wins = List.filled(3, 0)
  for step in 0..methods[0].size {
    entrants = [0, 1, 2].filter(method => methods[method][step].failed() == 0)
    lowest = entrants.map(method => methods[method][step].last_mean()).min()
    best = entrants.filter(method => methods[method][step].last_mean() == lowest)
    if best.size == 1 { wins[best[0]] += 1 }
  }

  wins
}

// Returns the probes, the seed and the key.
fn costliest(runs: [Filling]) -> (Int, u64, Int) {
  keys = runs.flat_map(
    run => placed(run.all).map(attempt => (attempt.looks.size, run.seed, attempt.key))
  )
  keys.sorted_by(((count, seed, key)) => (-count, seed, key))[0]
}
