// These tests run the real main on a simulated machine.
import server/scenarios { CommandResult, run_command }
import ./plain_report

// Ties and failed keys are common in tables this small.
pub type SmallSize = Int where 1 <= it <= 120

pub const nothing_empty = Fraction { numerator: 0, denominator: 1 }

pub fn full(slots: SlotCount, seed: u64) -> Experiment {
  Experiment { slots, empty: nothing_empty, seed }
}

pub fn with_tool(scene: fn()) { scenarios.run(main, autostart: false, scene) }

// Checks that the command succeeds, and prints exactly this.
pub fn check_output(arguments: Str, expected: [u8]) {
  with_tool(() => {
    expect run_command(arguments) == CommandResult { stdout: expected.utf8_lossy() }
  })
}

// Returns the first of the lines that has this label.
pub fn row(lines: [Text], label: Str) -> Text {
  lines.first_where(line => line.starts_with(label)) else panic("no row begins with {label}")
}

test "the size and the fraction left empty decide the number of keys" with scenarios {
  with_tool(() => {
    expect run_command("--slots 2000 --empty 1% --seed 7").stdout
      .starts_with("Each method gets 1,980 keys and 2,000 slots, with 20 to spare (seed 7).\n")
  })
}

test "failed insertions have a section of their own" with scenarios {
  with_tool(() => {
    expect run_command("--slots 200 --empty 1/8").stdout.contains("FAILED INSERTIONS\nNone.\n")

    // A key that fails has seen 7 buckets of 16 slots, and 3 slots of the overflow.
    expect run_command("--slots 200 --empty 0").stdout.contains(
      "FAILED INSERTIONS\nfunnel hashing: 2 keys found no room, after 230 probes in all: key 198, key 200.\n"
    )
  })
}

test "three failed keys are named, and any more are counted" with scenarios {
  with_tool(() => {
    expect run_command("-n 500 -e 0 -s 16").stdout
      .lines()
      .has(
        "funnel hashing: 3 keys found no room, after 552 probes in all: key 498, key 499, key 500."
      )
    expect run_command("-n 500 -e 0 -s 37").stdout
      .lines()
      .has(
        "funnel hashing: 4 keys found no room, after 736 probes in all: key 495, key 497, key 498 and 1 more."
      )
  })
}

const full_200: [u8] = embed "../test/golden/full_200.txt"
const full_1000: [u8] = embed "../test/golden/full_1000.txt"

// Key 1 is placed at once. In the funnel, key 199 reaches the overflow, and key 200 fails.
test "a whole report, with routes" with scenarios {
  with_tool(() => {
    expect run_command("-n 200 -e 0 -k 1 -k 199 -k 200")
      == CommandResult { stdout: full_200.utf8_lossy() }
  })
}

// This funnel has a two-choice area, whose last slot goes to key 1000.
test "a whole report, with both overflow areas" with scenarios {
  with_tool(() => {
    expect run_command("-n 1000 -e 0 -k 1000") == CommandResult { stdout: full_1000.utf8_lossy() }
  })
}

test "the seed alone decides the results" with scenarios {
  with_tool(() => {
    results = [5, 5, 6].map(seed => run_command("-n 300 -s {seed}").stdout.lines()[1..].join("\n"))
    expect results[0] == results[1] and results[0] != results[2]
  })
}

test "any small experiment can be reported" (size: u8, empty: Fraction, seed: u64) with scenarios {
  with_tool(() => {
    result = run_command("-n {Int(size) + 1} -e {empty} -s {seed} -k 1")
    expect result.exit_code == 0 and result.stdout.count("ROUTE OF KEY 1 ") == 3
  })
}

// Returns the report, after comparing its every line with the plain version's.
fn check_against_plain(experiment: Experiment, chosen_keys: [Int], last: Int? = none) -> Text {
  key_options = chosen_keys.map(key => " -k {key}").join("")
  last_option = last.map(length => " --last {length}") else ""
  result = run_command(
    "-n {experiment.slots} -e {experiment.empty} -s {experiment.seed}{key_options}{last_option}"
  )
  expect result.exit_code == 0 and result.stderr == ""
  expect plain_report.unpadded_lines(result.stdout)
    == plain_report.expected_lines(experiment, chosen_keys, last)
  result.stdout
}

test "a report says what a plain version of the lab finds" (
  size: u8,
  empty: Fraction,
  seed: u64,
  picks: List<u8>,
) with scenarios {
  experiment = Experiment { slots: Int(size) + 1, empty, seed }
  with_tool(() => {
    _ = check_against_plain(experiment, picks.map(pick => 1 + Int(pick) % experiment.key_count()))
  })
}

test "so does a full table's, with the routes of its last keys" (size: u8, seed: u64)
    with scenarios {
  slots = Int(size) + 1
  with_tool(() => { _ = check_against_plain(full(slots, seed), last_keys(slots)) })
}

fn last_keys(count: Int) -> List<Int> { List.filled_by(min(count, 30), index => count - index) }

// Small tables seldom have these lines.
test "so do the reports that have rare lines" with scenarios {
  (slots, seed, rare) = each(
    (500, u64(37), "and 1 more."),
    (1000, u64(1), "two-choice overflow - 15 room"),
    (1000, u64(16), "two-choice overflow - 16 full"),
  )
  with_tool(() => {
    report = check_against_plain(full(slots, seed), last_keys(slots))
    expect plain_report.unpadded_lines(report).any(line => line.contains(rare))
  })
}

const winner_100: [u8] = embed "../test/golden/winner_100.txt"

test "a whole report, with a winner and a route" with scenarios {
  check_output("--slots 100 --empty 10% --seed 2 --key 90 --last 3", winner_100)
}

// Checks that --last adds THE WINNER with these lines, and changes nothing else.
fn check_winner(arguments: Str, last: LastCount, lines: Str) {
  with_tool(() => {
    usual = run_command(arguments).stdout
    expect usual.count("FUNNEL OCCUPANCY") == 1 and not usual.contains("WINNER")
    expect run_command("{arguments} --last {last}") == CommandResult {
      stdout: usual.replace("FUNNEL OCCUPANCY", "THE WINNER\n{lines}\n\nFUNNEL OCCUPANCY"),
    }
  })
}

test "the funnel wins a nearly full table" with scenarios {
  check_winner("--slots 50000 --empty 1/2000 --seed 1001", 25, """
    probes for               linear probing  double hashing  funnel hashing
    the last 25, on average        18,990.2         1,172.3           529.0
    The winner is funnel hashing.
    """)
}

test "if there are fewer keys than --last, the label says how many" with scenarios {
  check_winner("--slots 2000 --empty 10% --seed 1", 4294967295, """
    probes for                  linear probing  double hashing  funnel hashing
    the last 1,800, on average             4.9             2.5            20.9
    The winner is double hashing.
    """)
}

test "the winner is found before the means are rounded" with scenarios {
  check_winner("--slots 300 --empty 3/4 --seed 9", 50, """
    probes for               linear probing  double hashing  funnel hashing
    the last 50, on average             1.1             1.1             4.9
    The winner is linear probing.
    """)
}

test "a shared lowest mean is a tie" with scenarios {
  check_winner("--slots 300 --empty 3/4 --seed 10", 50, """
    probes for               linear probing  double hashing  funnel hashing
    the last 50, on average             1.2             1.2             5.2
    It's a tie.
    """)
}

test "a single key is a tie" with scenarios {
  check_winner("--slots 1 --empty 0 --seed 1", 1, """
    probes for              linear probing  double hashing  funnel hashing
    the last 1, on average             1.0             1.0             1.0
    It's a tie.
    """)
}

test "the funnel has the lowest mean, but failed keys and doesn't win" with scenarios {
  check_winner("--slots 500 --empty 0 --seed 13", 3, """
    probes for              linear probing  double hashing  funnel hashing
    the last 3, on average           237.7           269.7           181.0
    Funnel hashing failed 2 keys in this run, so it can't win.
    The winner is linear probing.
    """)
}

test "one failed key costs the funnel a run, and the section says so" with scenarios {
  check_winner("--slots 10000 --empty 1/10000 --seed 1", 10, """
    probes for               linear probing  double hashing  funnel hashing
    the last 10, on average         2,168.5         1,174.0           514.4
    Funnel hashing failed 1 key in this run, so it can't win.
    The winner is double hashing.
    """)
}

test "a method that failed a key is named even if its mean is the highest" with scenarios {
  check_winner("--slots 64 --empty 5% --seed 7", 10, """
    probes for               linear probing  double hashing  funnel hashing
    the last 10, on average            10.1             8.9            45.3
    Funnel hashing failed 1 key in this run, so it can't win.
    The winner is double hashing.
    """)
}

test "a method that failed a key is named when the other two tie" with scenarios {
  check_winner("--slots 10 --empty 0 --seed 1", 1, """
    probes for              linear probing  double hashing  funnel hashing
    the last 1, on average             3.0             3.0               -
    Funnel hashing failed 1 key in this run, so it can't win.
    It's a tie.
    """)
}

test "the funnel placed none of the last keys, so it has no mean" with scenarios {
  check_winner("--slots 500 --empty 0 --seed 16", 3, """
    probes for              linear probing  double hashing  funnel hashing
    the last 3, on average           253.3           173.3               -
    Funnel hashing failed 3 keys in this run, so it can't win.
    The winner is double hashing.
    """)
}

test "the funnel shares the lowest mean, but failed a key and doesn't tie" with scenarios {
  check_winner("--slots 500 --empty 0 --seed 64", 2, """
    probes for              linear probing  double hashing  funnel hashing
    the last 2, on average           391.5           183.5           183.5
    Funnel hashing failed 1 key in this run, so it can't win.
    The winner is double hashing.
    """)
}

// Returns the `unpadded_lines` between the heading and the next blank line.
fn section(report: Str, heading: Str) -> List<Text> {
  rest = report.cut_text("{heading}\n").1 else panic("the report has no {heading}")
  plain_report.unpadded_lines(rest.cut_text("\n\n").0)
}

fn check_winner_against_plain_and_sweep(experiment: Experiment, last: LastCount) {
  report = check_against_plain(experiment, [], last)
  one_run = run_command(
    "-n {experiment.slots} --sweep {experiment.empty} -s {experiment.seed} --runs 1 --last {last}"
  )
  (alone, swept) = (section(report, "THE WINNER"), plain_report.unpadded_lines(one_run.stdout))
  expect row(alone, "the last ") == row(swept, "the last ")
  expect row(swept, "runs won") == match alone[alone.size - 1] {
    "The winner is linear probing." => "runs won 1 0 0"
    "The winner is double hashing." => "runs won 0 1 0"
    "The winner is funnel hashing." => "runs won 0 0 1"
    "It's a tie." => "runs won 0 0 0"
    else => panic("THE WINNER ends with a verdict")
  }
}

test "a single run has a plain version's winner, and a sweep's means and winner" (
  slots: SmallSize,
  empty: Fraction,
  seed: u64,
  last: LastCount,
) with scenarios {
  with_tool(() => check_winner_against_plain_and_sweep(Experiment { slots, empty, seed }, last))
}

// In these the funnel often fails keys, with a mean that's the lowest, shared, higher or missing.
test "so do tiny full tables" with scenarios {
  (slots, last) = (each(3, 5, 6), each(1, 2, 10))
  with_tool(() => {
    for seed in 1..=40 {
      check_winner_against_plain_and_sweep(full(slots, u64(seed)), last)
    }
  })
}

// The tables are full, so that failed keys are common, both among the last keys and before them.
test "THE WINNER rules out just the methods that the summary shows failing a key" (
  slots: SmallSize,
  seed: u64,
  last: LastCount,
) with scenarios {
  with_tool(() => {
    report = run_command("-n {slots} -e 0 -s {seed} --last {last}").stdout
    var expected = List<Text>()
    for line in section(report, "SUMMARY")[1..] {
      [name, kind, _, failed, ..] = line.words().list() else panic("a row has more columns")
      if failed == "0" { continue }
      noun = if failed == "1" { "key" } else { "keys" }
      expected.push("{name} {kind} failed {failed} {noun} in this run, so it can't win.")
    }

    lines = section(report, "THE WINNER")
    expect lines[2..lines.size - 1].map(line => line.lower_ascii()) == expected
  })
}
