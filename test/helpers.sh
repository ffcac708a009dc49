# The checks that the scripts here share. Each script runs in an empty folder, and finds the built
# program in $PROGRAM.

fail() {
  echo "$*" >&2
  exit 1
}

# expect_exit CODE ARGUMENT...
# Runs the program, saves what it prints in the files out and err, and checks its exit code.
expect_exit() {
  expected_code=$1
  shift
  code=0
  "$PROGRAM" "$@" > out 2> err || code=$?
  [ "$code" -le 128 ] || fail "$*: too slow, or killed"
  [ "$code" -eq "$expected_code" ] ||
    fail "$*: expected exit code $expected_code, but got $code: $(cat err)"
}

# expect_text FILE TEXT
expect_text() {
  grep -qF -- "$2" "$1" || fail "expected '$2' in $1, which ends: $(tail -n 7 "$1")"
}

# expect_line LINE
# Checks that the last run printed this whole line.
expect_line() {
  grep -qxF -- "$1" out || fail "expected the line '$1', but out ends: $(tail -n 7 out)"
}

# expect_count COUNT PATTERN
# Checks how many times the pattern is in what the last run printed.
expect_count() {
  count=$(grep -o -- "$2" out | wc -l)
  [ "$count" -eq "$1" ] || fail "expected '$2' $1 times, but found it $count times"
}
