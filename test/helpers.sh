# What the scripts here share. Each runs in an empty folder, with the built program in $PROGRAM.

# Ends the script, and says which run went wrong.
fail() {
  echo "hindsight $arguments: $1"
  exit 1
}

# Takes a limit in seconds, the exit code to expect and the program's arguments. It saves what's
# printed in the files out and err. The limit is on processor time, which a busy machine doesn't
# add to.
expect_exit_within() {
  seconds=$1 expected_code=$2
  shift 2
  arguments=$*
  code=0
  (ulimit -t "$seconds"; exec "$PROGRAM" "$@") > out 2> err || code=$?
  [ "$code" = "$expected_code" ] ||
    fail "expected exit code $expected_code, but got $code (seconds allowed: $seconds). $(cat err)"
}

# The same, with no limit of its own.
expect_exit() { expect_exit_within "$(ulimit -t)" "$@"; }

expect_error() { grep -qF -- "$1" err || fail "expected the error '$1', but got: $(cat err)"; }
expect_text() { grep -qF -- "$1" out || fail "expected '$1', but it ends: $(tail -n 3 out)"; }
expect_line() { grep -qxF -- "$1" out || fail "expected the line '$1'"; }

# Takes a number of lines, and a regular expression that just so many match.
expect_count() {
  found=$(grep -c -- "$2" out) || true
  [ "$found" = "$1" ] || fail "expected $1 lines with '$2', but got $found"
}
