// These tests run the real main on a simulated machine.
import server/scenarios { CommandResult, run_command }

fn with_tool(scene: fn()) { scenarios.run(main, autostart: false, scene) }

test "the size and the fraction left empty decide the number of keys" with scenarios {
  with_tool(() => {
    expect run_command("--slots 2000 --empty 1% --seed 7").stdout
      .starts_with("Each method gets 1,980 keys and 2,000 slots, with 20 to spare (seed 7).\n")
  })
}

fn refusal(reason: Str) -> CommandResult {
  CommandResult { exit_code: 2, stderr: "tablelab: {reason} (see --help)\n" }
}

test "a bad option is refused, with the reason" with scenarios {
  with_tool(() => {
    expect run_command("--empty 1")
      == refusal("--empty must be at least 0 and less than 1, written like 1/1000, 0.001 or 0.1%")
    expect run_command("--slots 0") == refusal("--slots must be 1 to 4294967295")
    expect run_command("--slots 4294967296") == run_command("--slots 0")
  })
}

test "failed insertions have a section of their own" with scenarios {
  with_tool(() => {
    expect run_command("--slots 200 --empty 1/8").stdout.contains("FAILED INSERTIONS\nNone.\n")

    // A key that fails has seen 7 buckets of 16 slots, and 3 slots of the overflow.
    expect run_command("--slots 200 --empty 0").stdout.contains(
      "FAILED INSERTIONS\nfunnel hashing: 2 keys found no room, after 230 probes in all: key 198, key 200.\n"
    )
  })
}
