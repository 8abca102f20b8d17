// What the tests in command/ share. They run the real main on a simulated machine, and each file
// there covers one part of the command.
import server/scenarios { CommandResult, run_command }
import ./plain_report

// Ties and failed keys are common in tables this small.
pub type SmallSize = Int where 1 <= it <= 120

pub const nothing_empty = Fraction { numerator: 0, denominator: 1 }

pub fn full(slots: SlotCount, seed: u64) -> Experiment {
  Experiment { slots, empty: nothing_empty, seed }
}

pub fn with_tool(scene: fn()) { scenarios.run(main, autostart: false, scene) }

// Checks that the command succeeds, and prints exactly this.
pub fn check_output(arguments: Str, expected: [u8]) {
  with_tool(() => {
    expect run_command(arguments) == CommandResult { stdout: expected.utf8_lossy() }
  })
}

// Returns the first of the lines that has this label.
pub fn row(lines: [Text], label: Str) -> Text {
  lines.first_where(line => line.starts_with(label)) else panic("no row begins with {label}")
}

// Returns the report, after comparing its every line with the plain version's.
pub fn check_against_plain(
  experiment: Experiment,
  route_keys: [Int],
  last_count: Int? = none,
) -> Text {
  key_options = route_keys.map(key => " -k {key}").join("")
  last_option = last_count.map(count => " --last {count}") else ""
  result = run_command(
    "-n {experiment.slots} -e {experiment.empty} -s {experiment.seed}{key_options}{last_option}"
  )
  expect result.exit_code == 0 and result.stderr == ""
  expect plain_report.unpadded_lines(result.stdout)
    == plain_report.expected_lines(experiment, route_keys, last_count)
  result.stdout
}
