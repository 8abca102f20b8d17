// What --help tells a student, and that its warnings fit what the lab measures.
import server/scenarios { run_command }
import ../lab { Method }
import ../main { row, with_tool }
import ../plain_report

test "the help says that --last serves a single run" with scenarios {
  with_tool(() => {
    expect run_command("--help").stdout.contains("With --last, a single run names its winner")
  })
}

test "the help says that --sweep can be repeated" with scenarios {
  with_tool(() => {
    expect run_command("--help").stdout
      .lines()
      .any(line => line.starts_with("  --sweep ") and line.contains("can be repeated"))
  })
}

test "the help shows a sweep, and the limits of its theory" with scenarios {
  with_tool(() => {
    help = run_command("--help").stdout
    expect help.contains("--sweep 10%,0.01,1/2000")
    expect help.contains("is for large tables, and overstates linear probing in nearly full ones")
    expect help.contains("overstates double hashing too when very few slots are spare")
  })
}

test "the help says why a small funnel may fail more keys with more room" with scenarios {
  with_tool(() => {
    help = run_command("--help").stdout.lines().join(" ")
    expect help.contains("laid out afresh for each size and fraction, in whole buckets")
    expect help.contains("a small table may fail more keys with more room")
    expect help.contains("A single run shows the layout")
  })
}

// Returns a mean for each method, from the row of a sweep's report that has this label.
fn row_means(report: Str, label: Str) -> List<F64?> {
  cells = row(plain_report.unpadded_lines(report), label).trim_prefix(label)
  cells.words().map(cell => cell.replace(",", "").to_float())
}

test "the help warns of each method whose theory is far above what's measured" with scenarios {
  empty = each("1/2", "10%", "5%", "1%", "0")
  with_tool(() => {
    help = run_command("--help").stdout
    report = run_command("--slots 500 --sweep {empty} --runs 100").stdout
    (measured, theory) =
      (row_means(report, "the last 10, on average"), row_means(report, "in theory"))
    for index, method in Method.all {
      (some(actual), some(predicted)) = (measured[index], theory[index]) else continue
      if predicted > 1.2 * actual { expect help.contains("overstates {method.title}") }

      // The help has no warning that the theory can be too low.
      expect predicted > 0.8 * actual
    }
  })
}
