# What the scripts in this folder share. Each tests the built program, $PROGRAM, and starts in an
# empty folder. This file has no #! line, so that it isn't run as a script itself.

fail() {
  echo "wrong: $1" >&2
  exit 1
}

# Runs the program with these options, and expects it to succeed.
lab() {
  "$PROGRAM" "$@" || fail "tablelab $* exited with $?"
}

# expect_equal WHAT ACTUAL EXPECTED
expect_equal() {
  [ "$2" = "$3" ] || fail "$1: got '$2', but expected '$3'"
}

# expect_line WHAT FILE PATTERN
expect_line() {
  grep -q -- "$3" "$2" || fail "$1: no line matches '$3'"
}

# expect_same WHAT FILE FILE
expect_same() {
  diff "$2" "$3" >&2 || fail "$1: the lines above differ"
}

count_lines() {
  awk 'END { print NR }'
}

# Prints a line for each method in the report's SUMMARY, with its placed keys, failed keys, mean
# probes, most probes and the key that took them. The methods' rows come after the heading and the
# column titles, and each begins with a name of two words.
summary_figures() {
  sed -n '/^SUMMARY$/,/^$/p' "$1" | awk 'NR > 2 && NF > 0 { print $3, $4, $5, $6, $7 }'
}
