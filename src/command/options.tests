// Which command lines are refused, and with what reason, and the odd ones that are accepted.
import server/scenarios { CommandResult, run_command }
import ../main { check_output, with_tool }

fn refusal(reason: Str) -> CommandResult {
  CommandResult { exit_code: 2, stderr: "tablelab: {reason} (see --help)\n" }
}

const bad_empty = "--empty must be at least 0 and less than 1, written like 1/1000, 0.001 or 0.1%, with up to 16 digits in a number"

const bad_list = "--sweep takes fractions with commas between them, and each must be at least 0 and less than 1, written like 1/1000, 0.001 or 0.1%, with up to 16 digits in a number. "
  + "A comma always separates two fractions, so write 1/10000 and not 1/10,000, and none may begin with 0 and then another digit"

test "a bad option is refused, with its name and the reason" with scenarios {
  (arguments, reason) = each(
    ("--slots 0", "--slots must be 1 to 4294967295"),
    ("--slots 4294967296", "--slots must be 1 to 4294967295"),
    ("--empty 1", bad_empty),

    // These have too many digits. They're what Python prints for 1/3000, and bc for 1/1000.
    ("--empty 0.0003333333333333333", bad_empty),
    ("--empty .00100000000000000000", bad_empty),

    // A blank or a bad fraction is refused in any list.
    ("--sweep 5%,,1%", bad_list),
    ("--sweep 5%,100%", bad_list),
    ("--sweep=", bad_list),
    ("--sweep x --sweep 2%", bad_list),
    ("--sweep= --sweep 2%", bad_list),

    // A thousands comma mustn't turn one fraction into two.
    ("--sweep 1/10,000", bad_list),
    ("--sweep 05%", bad_list),
    ("--sweep 1%,00.5,2%", bad_list),

    // These options don't go together.
    ("--sweep 5% --empty 1/1000", "--empty can't be used with --sweep"),
    ("--sweep 5% --key 1", "--key can't be used with --sweep"),
    ("--runs 10", "--runs needs --sweep"),
    ("--csv", "--csv needs --sweep"),
    ("--last 5 --csv", "--csv needs --sweep"),
    ("--last 5 --runs 1", "--runs needs --sweep"),

    // --last has the same range in a single run as in a sweep.
    ("--last 0", "--last must be 1 to 4294967295"),
    ("--last 4294967296", "--last must be 1 to 4294967295"),
    ("--sweep 5% --last 0", "--last must be 1 to 4294967295"),
    ("--sweep 5% --last 4294967296", "--last must be 1 to 4294967295"),

    // --runs has a range, and each run needs a seed.
    ("--sweep 5% --runs 0", "--runs must be 1 to 10000"),
    ("--sweep 5% --runs 10001", "--runs must be 1 to 10000"),
    (
      "--sweep 1% --runs 2 --seed 18446744073709551615",
      "--runs 2 would pass the largest seed, 18446744073709551615",
    ),
    (
      "--sweep 1% --seed 18446744073709551607",
      "--runs 10 would pass the largest seed, 18446744073709551615",
    ),
  )
  with_tool(() => {
    expect run_command("--slots 100 {arguments}") == refusal(reason)
  })
}

test "--key is refused unless it's one of the keys that are inserted" with scenarios {
  with_tool(() => {
    expect run_command("-n 100 -e 10% -k 90").exit_code == 0
    expect run_command("-n 100 -e 10% -k 1 -k {each(91, 0, -1, 1 << 32)}")
      == refusal("--key must be 1 to 90, the number of keys")
  })
}

test "--empty may begin with 0 and then another digit" with scenarios {
  with_tool(() => {
    result = run_command("--slots 100 --empty 05%")
    expect result.exit_code == 0 and result == run_command("--slots 100 --empty 5%")
  })
}

test "an option that takes one value keeps the last that's given" with scenarios {
  (earlier, last) = each(
    ("-n x -e 1% -s 2 --last 0", "-n 50 -e 5% -s 3 --last 4"),
    ("--runs 3", "-n 50 --sweep 5% --runs 2"),
  )
  with_tool(() => {
    result = run_command("{earlier} {last}")
    expect result.exit_code == 0 and result == run_command(last)
  })
}

const decimal_100: [u8] = embed "../../test/golden/decimal_100.txt"

// As a float, 0.29 of 100 slots would come to 28.
test "an option's last value is read exactly, even after a bad one" with scenarios {
  check_output("--slots 7 --empty x --slots 100 --empty .29 --seed 0", decimal_100)
}

table Spelling | typed: Str | is_valid: Bool {
  zero         | "0"        | true
  zero_percent | "0%"       | true
  zero_fifths  | "0/5"      | true
  decimal      | "0.05"     | true
  percent      | "5%"       | true
  half         | "1/2"      | true
  padded       | "05%"      | false
  blank        | ""         | false
}

// A fraction that either starts another --sweep, or follows a comma.
data Entry { spelling: Spelling, starts_list: Bool }
type Entries = List<Entry> where 1 <= it.size <= 8

test "a sweep runs every fraction that's given, in order, or prints nothing" (entries: Entries)
    with scenarios {
  var lists = ""
  for index, entry in entries {
    lists += if index == 0 or entry.starts_list { " --sweep=" } else { "," }
    lists += entry.spelling.typed
  }

  typed = entries.map(entry => "{entry.spelling.typed}")
  (format, label) = each(("", "EMPTY "), (" --csv", "20,"))
  with_tool(() => {
    result = run_command("-n 20 --runs 1{format}{lists}")
    expect result == run_command("-n 20 --runs 1{format} --sweep={typed.join(",")}")
    if not entries.all(entry => entry.spelling.is_valid) {
      expect result == refusal(bad_list)
      return
    }

    // The report has a heading for each fraction, and the data has a line for each method too.
    shown = result.stdout.lines().filter_map(line => line.strip_prefix(label))
    copies = if format == "" { 1 } else { 3 }
    expect result.exit_code == 0
    expect shown.map(line => "{line.cut(':').0.cut(',').0}")
      == typed.flat_map(text => List.filled(copies, text))
  })
}
