// The report and the CSV of a sweep, against known outputs and against the plain version.
import server/scenarios { CommandResult, run_command }
import ../experiment { LastCount }
import ../fraction { Fraction }
import ../main { SmallSize, check_output, nothing_empty, with_tool }
import ../plain_report
import ../plain_sweep
import ../sweep { Sweep }

const sweep_50000: [u8] = embed "../../test/golden/sweep_50000.txt"
const sweep_100: [u8] = embed "../../test/golden/sweep_100.txt"
const sweep_500: [u8] = embed "../../test/golden/sweep_500.txt"
const sweep_1: [u8] = embed "../../test/golden/sweep_1.txt"
const sweep_5000: [u8] = embed "../../test/golden/sweep_5000.csv"
const sweep_200: [u8] = embed "../../test/golden/sweep_200.csv"

test "a sweep in which the funnel overtakes double hashing" with scenarios {
  check_output("--slots 50000 --sweep 10%,0.01,1/2000 --runs 4 --seed 1000", sweep_50000)
}

test "a sweep with the default runs and last keys, and a repeated fraction" with scenarios {
  check_output("--slots 100 --sweep 5%,1/2,5%", sweep_100)
}

test "a sweep in which the funnel is cheapest, but fails keys and wins nothing" with scenarios {
  check_output("--slots 500 --sweep 0 --runs 4 --seed 13 --last 3", sweep_500)
}

test "a sweep of one key, with the largest seed" with scenarios {
  check_output("--slots 1 --sweep 0 --runs 1 --seed 18446744073709551615", sweep_1)
}

test "a sweep's data, with a run that placed no last key" with scenarios {
  check_output("--slots 5000 --sweep 0,2.5% --runs 2 --seed 2 --last 1 --csv", sweep_5000)
}

test "a repeated --sweep runs every list, in order, with any repeats" with scenarios {
  check_output(
    "--slots 200 --sweep 10% --runs 1 --sweep 0,5%,0.05 --csv --sweep 0/5,10%",
    sweep_200,
  )
}

// Compares the report and the data with the plain version's, and returns the report's lines.
fn check_sweep_against_plain(plan: Sweep, fractions: [Fraction]) -> List<Text> {
  command = "-n {plan.slots} -s {plan.first_seed} --runs {plan.runs} --last {plan.last_count} "
    + "--sweep {fractions.map(empty => "{empty}").join(",")}"
  expect run_command("{command} --csv")
    == CommandResult { stdout: plain_sweep.expected_csv(plan, fractions) }

  result = run_command(command)
  expect result.exit_code == 0 and result.stderr == ""
  lines = plain_report.unpadded_lines(result.stdout)
  plain_sweep.check_report(lines, plan, fractions)
  lines
}

type FewRuns = Int where 1 <= it <= 5

test "a sweep says what a plain version finds" (
  slots: SmallSize,
  empty: Fraction,
  first_seed: u32,
  runs: FewRuns,
  last_count: LastCount,
) with scenarios {
  plan = Sweep { slots, first_seed, runs, last_count }
  with_tool(() => { _ = check_sweep_against_plain(plan, [empty, nothing_empty]) })
}

// Small sweeps seldom have these lines.
test "a sweep with a rare line says what a plain version finds" with scenarios {
  (plan, rare) = each(
    (Sweep { slots: 200, first_seed: 1, runs: 1, last_count: 1 }, "in the best run 117.0 149.0 -"),
    (Sweep { slots: 1200, first_seed: 1, runs: 2, last_count: 1 }, "in the worst run 1,"),
    (
      Sweep { slots: 1200, first_seed: 1, runs: 1, last_count: 4_294_967_295 },
      "the last 1,200, on",
    ),
    (Sweep { slots: 3, first_seed: 1, runs: 3000, last_count: 2 }, "failed keys 0 0 2,737"),
  )
  with_tool(() => {
    expect check_sweep_against_plain(plan, [nothing_empty]).any(line => line.starts_with(rare))
  })
}
