// THE WINNER, which is the section that --last adds to a single run's report.
import server/scenarios { CommandResult, run_command }
import ../experiment { Experiment, LastCount }
import ../fraction { Fraction }
import ../main { SmallSize, check_against_plain, check_output, full, row, with_tool }
import ../plain_report

const winner_100: [u8] = embed "../../test/golden/winner_100.txt"

test "a whole report, with a winner and a route" with scenarios {
  check_output("--slots 100 --empty 10% --seed 2 --key 90 --last 3", winner_100)
}

// Checks that --last adds THE WINNER with these lines, and changes nothing else.
fn check_winner(arguments: Str, last_count: LastCount, lines: Str) {
  with_tool(() => {
    usual = run_command(arguments).stdout
    expect usual.count("FUNNEL OCCUPANCY") == 1 and not usual.contains("WINNER")
    expect run_command("{arguments} --last {last_count}") == CommandResult {
      stdout: usual.replace("FUNNEL OCCUPANCY", "THE WINNER\n{lines}\n\nFUNNEL OCCUPANCY"),
    }
  })
}

test "the funnel wins a nearly full table" with scenarios {
  check_winner("--slots 50000 --empty 1/2000 --seed 1001", 25, """
    probes for               linear probing  double hashing  funnel hashing
    the last 25, on average        18,990.2         1,172.3           529.0
    The winner is funnel hashing.
    """)
}

test "if there are fewer keys than --last, the label says how many" with scenarios {
  check_winner("--slots 2000 --empty 10% --seed 1", 4294967295, """
    probes for                  linear probing  double hashing  funnel hashing
    the last 1,800, on average             4.9             2.5            20.9
    The winner is double hashing.
    """)
}

test "the winner is found before the means are rounded" with scenarios {
  check_winner("--slots 300 --empty 3/4 --seed 9", 50, """
    probes for               linear probing  double hashing  funnel hashing
    the last 50, on average             1.1             1.1             4.9
    The winner is linear probing.
    """)
}

test "a shared lowest mean is a tie" with scenarios {
  check_winner("--slots 300 --empty 3/4 --seed 10", 50, """
    probes for               linear probing  double hashing  funnel hashing
    the last 50, on average             1.2             1.2             5.2
    It's a tie.
    """)
}

test "a single key is a tie" with scenarios {
  check_winner("--slots 1 --empty 0 --seed 1", 1, """
    probes for              linear probing  double hashing  funnel hashing
    the last 1, on average             1.0             1.0             1.0
    It's a tie.
    """)
}

test "the funnel has the lowest mean, but failed keys and doesn't win" with scenarios {
  check_winner("--slots 500 --empty 0 --seed 13", 3, """
    probes for              linear probing  double hashing  funnel hashing
    the last 3, on average           237.7           269.7           181.0
    Funnel hashing failed 2 keys in this run, so it can't win.
    The winner is linear probing.
    """)
}

test "one failed key costs the funnel a run, and the section says so" with scenarios {
  check_winner("--slots 10000 --empty 1/10000 --seed 1", 10, """
    probes for               linear probing  double hashing  funnel hashing
    the last 10, on average         2,168.5         1,174.0           514.4
    Funnel hashing failed 1 key in this run, so it can't win.
    The winner is double hashing.
    """)
}

test "a method that failed a key is named even if its mean is the highest" with scenarios {
  check_winner("--slots 64 --empty 5% --seed 7", 10, """
    probes for               linear probing  double hashing  funnel hashing
    the last 10, on average            10.1             8.9            45.3
    Funnel hashing failed 1 key in this run, so it can't win.
    The winner is double hashing.
    """)
}

test "a method that failed a key is named when the other two tie" with scenarios {
  check_winner("--slots 10 --empty 0 --seed 1", 1, """
    probes for              linear probing  double hashing  funnel hashing
    the last 1, on average             3.0             3.0               -
    Funnel hashing failed 1 key in this run, so it can't win.
    It's a tie.
    """)
}

test "the funnel placed none of the last keys, so it has no mean" with scenarios {
  check_winner("--slots 500 --empty 0 --seed 16", 3, """
    probes for              linear probing  double hashing  funnel hashing
    the last 3, on average           253.3           173.3               -
    Funnel hashing failed 3 keys in this run, so it can't win.
    The winner is double hashing.
    """)
}

test "the funnel shares the lowest mean, but failed a key and doesn't tie" with scenarios {
  check_winner("--slots 500 --empty 0 --seed 64", 2, """
    probes for              linear probing  double hashing  funnel hashing
    the last 2, on average           391.5           183.5           183.5
    Funnel hashing failed 1 key in this run, so it can't win.
    The winner is double hashing.
    """)
}

// Returns the `unpadded_lines` between the heading and the next blank line.
fn section(report: Str, heading: Str) -> List<Text> {
  rest = report.cut_text("{heading}\n").1 else panic("the report has no {heading}")
  plain_report.unpadded_lines(rest.cut_text("\n\n").0)
}

fn check_winner_against_plain_and_sweep(experiment: Experiment, last_count: LastCount) {
  report = check_against_plain(experiment, [], last_count)
  one_run = run_command(
    "-n {experiment.slots} --sweep {experiment.empty} -s {experiment.seed} --runs 1 --last {last_count}"
  )
  (alone, swept) = (section(report, "THE WINNER"), plain_report.unpadded_lines(one_run.stdout))
  expect row(alone, "the last ") == row(swept, "the last ")
  expect row(swept, "runs won") == match alone[alone.size - 1] {
    "The winner is linear probing." => "runs won 1 0 0"
    "The winner is double hashing." => "runs won 0 1 0"
    "The winner is funnel hashing." => "runs won 0 0 1"
    "It's a tie." => "runs won 0 0 0"
    else => panic("THE WINNER ends with a verdict")
  }
}

test "a single run has a plain version's winner, and a sweep's means and winner" (
  slots: SmallSize,
  empty: Fraction,
  seed: u64,
  last_count: LastCount,
) with scenarios {
  with_tool(
    () => check_winner_against_plain_and_sweep(Experiment { slots, empty, seed }, last_count)
  )
}

// In these the funnel often fails keys, with a mean that's the lowest, shared, higher or missing.
test "a tiny full table has a plain version's winner, and a sweep's means and winner"
    with scenarios {
  (slots, last_count) = (each(3, 5, 6), each(1, 2, 10))
  with_tool(() => {
    for seed in 1..=40 {
      check_winner_against_plain_and_sweep(full(slots, u64(seed)), last_count)
    }
  })
}

// The tables are full, so that failed keys are common, both among the last keys and before them.
test "THE WINNER rules out just the methods that the summary shows failing a key" (
  slots: SmallSize,
  seed: u64,
  last_count: LastCount,
) with scenarios {
  with_tool(() => {
    report = run_command("-n {slots} -e 0 -s {seed} --last {last_count}").stdout
    var expected = List<Text>()
    for line in section(report, "SUMMARY")[1..] {
      [name, kind, _, failed, ..] = line.words().list() else panic("a row has more columns")
      if failed == "0" { continue }
      noun = if failed == "1" { "key" } else { "keys" }
      expected.push("{name} {kind} failed {failed} {noun} in this run, so it can't win.")
    }

    lines = section(report, "THE WINNER")
    expect lines[2..lines.size - 1].map(line => line.lower_ascii()) == expected
  })
}
