// The report of a single run, against known outputs and against the plain version.
import server/scenarios { run_command }
import ../experiment { Experiment }
import ../fraction { Fraction }
import ../main { check_against_plain, check_output, full, with_tool }
import ../plain_report

const default_20000: [u8] = embed "../../test/golden/default_20000.txt"
const full_200: [u8] = embed "../../test/golden/full_200.txt"
const full_500: [u8] = embed "../../test/golden/full_500.txt"
const full_1000: [u8] = embed "../../test/golden/full_1000.txt"
const full_3000: [u8] = embed "../../test/golden/full_3000.txt"
const overflow_6: [u8] = embed "../../test/golden/overflow_6.txt"

test "a whole report, with the default fraction and seed" with scenarios {
  check_output("--slots 20000", default_20000)
}

// Key 1 is placed at once. In the funnel, key 199 reaches the overflow, and key 200 fails.
test "a whole report, with routes" with scenarios {
  check_output("-n 200 -e 0 -k 1 -k 199 -k 200", full_200)
}

// This funnel has a two-choice area, whose last slot goes to key 1000.
test "a whole report, with both overflow areas" with scenarios {
  check_output("-n 1000 -e 0 -k 1000", full_1000)
}

test "a whole report, with routes in the order asked for, and a failed key's twice" with scenarios {
  check_output("-n 500 -e 0 -s 37 -k 495 -k 1 -k 495", full_500)
}

test "a whole report, with thousands of keys in a full table" with scenarios {
  check_output("--slots 3000 --empty 0 --seed 2 --key 3000", full_3000)
}

test "a whole report, with a funnel that's all overflow" with scenarios {
  check_output("--slots 6 --empty 050% --seed 3 --key 3", overflow_6)
}

test "the size and the fraction left empty decide the number of keys" with scenarios {
  with_tool(() => {
    expect run_command("--slots 2000 --empty 1% --seed 7").stdout
      .starts_with("Each method gets 1,980 keys and 2,000 slots, with 20 to spare (seed 7).\n")
  })
}

test "failed insertions have a section of their own" with scenarios {
  with_tool(() => {
    expect run_command("--slots 200 --empty 1/8").stdout.contains("FAILED INSERTIONS\nNone.\n")

    // A key that fails has seen 7 buckets of 16 slots, and 3 slots of the overflow.
    expect run_command("--slots 200 --empty 0").stdout.contains(
      "FAILED INSERTIONS\nfunnel hashing: 2 keys found no room, after 230 probes in all: key 198, key 200.\n"
    )
  })
}

test "three failed keys are named, and any more are counted" with scenarios {
  with_tool(() => {
    expect run_command("-n 500 -e 0 -s 16").stdout
      .lines()
      .has(
        "funnel hashing: 3 keys found no room, after 552 probes in all: key 498, key 499, key 500."
      )
    expect run_command("-n 500 -e 0 -s 37").stdout
      .lines()
      .has(
        "funnel hashing: 4 keys found no room, after 736 probes in all: key 495, key 497, key 498 and 1 more."
      )
  })
}

test "the seed alone decides the results" with scenarios {
  with_tool(() => {
    results = [5, 5, 6].map(seed => run_command("-n 300 -s {seed}").stdout.lines()[1..].join("\n"))
    expect results[0] == results[1] and results[0] != results[2]
  })
}

test "any small experiment can be reported" (size: u8, empty: Fraction, seed: u64) with scenarios {
  with_tool(() => {
    result = run_command("-n {Int(size) + 1} -e {empty} -s {seed} -k 1")
    expect result.exit_code == 0 and result.stdout.count("ROUTE OF KEY 1 ") == 3
  })
}

test "a report says what a plain version of the lab finds" (
  size: u8,
  empty: Fraction,
  seed: u64,
  picks: List<u8>,
) with scenarios {
  experiment = Experiment { slots: Int(size) + 1, empty, seed }
  with_tool(() => {
    _ = check_against_plain(experiment, picks.map(pick => 1 + Int(pick) % experiment.key_count()))
  })
}

fn final_keys(count: Int) -> List<Int> { List.filled_by(min(count, 30), index => count - index) }

test "a full table's report and last routes say what a plain version finds" (size: u8, seed: u64)
    with scenarios {
  slots = Int(size) + 1
  with_tool(() => {
    _ = check_against_plain(full(slots, seed), final_keys(slots))
  })
}

// Small tables seldom have these lines.
test "a report with a rare line says what a plain version finds" with scenarios {
  (slots, seed, rare) = each(
    (500, u64(37), "and 1 more."),
    (1000, u64(1), "two-choice overflow - 15 room"),
    (1000, u64(16), "two-choice overflow - 16 full"),
  )
  with_tool(() => {
    report = check_against_plain(full(slots, seed), final_keys(slots))
    expect plain_report.unpadded_lines(report).any(line => line.contains(rare))
  })
}
