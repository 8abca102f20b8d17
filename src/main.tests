// These tests run the real main on a simulated machine.
import server/scenarios { CommandResult, run_command }
import ./plain_report

// Ties and failed keys are common in tables this small.
pub type SmallSize = Int where 1 <= it <= 120

pub const nothing_empty = Fraction { numerator: 0, denominator: 1 }

pub fn full(slots: SlotCount, seed: u64) -> Experiment {
  Experiment { slots, empty: nothing_empty, seed }
}

pub fn with_tool(scene: fn()) { scenarios.run(main, autostart: false, scene) }

// Checks that the command succeeds, and prints exactly this.
pub fn check_output(arguments: Str, expected: [u8]) {
  with_tool(() => {
    expect run_command(arguments) == CommandResult { stdout: expected.utf8_lossy() }
  })
}

// Returns the first of the lines that has this label.
pub fn row(lines: [Text], label: Str) -> Text {
  lines.first_where(line => line.starts_with(label)) else panic("no row begins with {label}")
}

test "the size and the fraction left empty decide the number of keys" with scenarios {
  with_tool(() => {
    expect run_command("--slots 2000 --empty 1% --seed 7").stdout
      .starts_with("Each method gets 1,980 keys and 2,000 slots, with 20 to spare (seed 7).\n")
  })
}

test "failed insertions have a section of their own" with scenarios {
  with_tool(() => {
    expect run_command("--slots 200 --empty 1/8").stdout.contains("FAILED INSERTIONS\nNone.\n")

    // A key that fails has seen 7 buckets of 16 slots, and 3 slots of the overflow.
    expect run_command("--slots 200 --empty 0").stdout.contains(
      "FAILED INSERTIONS\nfunnel hashing: 2 keys found no room, after 230 probes in all: key 198, key 200.\n"
    )
  })
}

test "three failed keys are named, and any more are counted" with scenarios {
  with_tool(() => {
    expect run_command("-n 500 -e 0 -s 16").stdout
      .lines()
      .has(
        "funnel hashing: 3 keys found no room, after 552 probes in all: key 498, key 499, key 500."
      )
    expect run_command("-n 500 -e 0 -s 37").stdout
      .lines()
      .has(
        "funnel hashing: 4 keys found no room, after 736 probes in all: key 495, key 497, key 498 and 1 more."
      )
  })
}

const full_200: [u8] = embed "../test/golden/full_200.txt"
const full_1000: [u8] = embed "../test/golden/full_1000.txt"

// Key 1 is placed at once. In the funnel, key 199 reaches the overflow, and key 200 fails.
test "a whole report, with routes" with scenarios {
  with_tool(() => {
    expect run_command("-n 200 -e 0 -k 1 -k 199 -k 200")
      == CommandResult { stdout: full_200.utf8_lossy() }
  })
}

// This funnel has a two-choice area, whose last slot goes to key 1000.
test "a whole report, with both overflow areas" with scenarios {
  with_tool(() => {
    expect run_command("-n 1000 -e 0 -k 1000") == CommandResult { stdout: full_1000.utf8_lossy() }
  })
}

test "the seed alone decides the results" with scenarios {
  with_tool(() => {
    results = [5, 5, 6].map(seed => run_command("-n 300 -s {seed}").stdout.lines()[1..].join("\n"))
    expect results[0] == results[1] and results[0] != results[2]
  })
}

test "any small experiment can be reported" (size: u8, empty: Fraction, seed: u64) with scenarios {
  with_tool(() => {
    result = run_command("-n {Int(size) + 1} -e {empty} -s {seed} -k 1")
    expect result.exit_code == 0 and result.stdout.count("ROUTE OF KEY 1 ") == 3
  })
}

// Returns the report, after comparing its every line with the plain version's.
pub fn check_against_plain(experiment: Experiment, chosen_keys: [Int], last: Int? = none) -> Text {
  key_options = chosen_keys.map(key => " -k {key}").join("")
  last_option = last.map(length => " --last {length}") else ""
  result = run_command(
    "-n {experiment.slots} -e {experiment.empty} -s {experiment.seed}{key_options}{last_option}"
  )
  expect result.exit_code == 0 and result.stderr == ""
  expect plain_report.unpadded_lines(result.stdout)
    == plain_report.expected_lines(experiment, chosen_keys, last)
  result.stdout
}

test "a report says what a plain version of the lab finds" (
  size: u8,
  empty: Fraction,
  seed: u64,
  picks: List<u8>,
) with scenarios {
  experiment = Experiment { slots: Int(size) + 1, empty, seed }
  with_tool(() => {
    _ = check_against_plain(experiment, picks.map(pick => 1 + Int(pick) % experiment.key_count()))
  })
}

test "so does a full table's, with the routes of its last keys" (size: u8, seed: u64)
    with scenarios {
  slots = Int(size) + 1
  with_tool(() => { _ = check_against_plain(full(slots, seed), last_keys(slots)) })
}

fn last_keys(count: Int) -> List<Int> { List.filled_by(min(count, 30), index => count - index) }

// Small tables seldom have these lines.
test "so do the reports that have rare lines" with scenarios {
  (slots, seed, rare) = each(
    (500, u64(37), "and 1 more."),
    (1000, u64(1), "two-choice overflow - 15 room"),
    (1000, u64(16), "two-choice overflow - 16 full"),
  )
  with_tool(() => {
    report = check_against_plain(full(slots, seed), last_keys(slots))
    expect plain_report.unpadded_lines(report).any(line => line.contains(rare))
  })
}
