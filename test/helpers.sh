# The checks that the scripts here share. This file has no #! line, so it isn't run as a test.

# Runs a command, saves what it prints in the files out and err, and checks its exit code.
expect_exit() {
  expected_code=$1
  shift
  code=0
  "$@" > out 2> err || code=$?
  if [ "$code" != "$expected_code" ]; then
    echo "$*: expected exit code $expected_code, but got $code: $(cat err)"
    exit 1
  fi
}

expect_text() {
  grep -qF -- "$2" "$1" || { echo "expected '$2' in $1, but got: $(cat "$1")"; exit 1; }
}

# Looks for a whole line in what the last command printed.
expect_line() {
  grep -qxF -- "$1" out || { echo "expected '$1', but got: $(tail -n 9 out)"; exit 1; }
}

# Runs a command, which has to exit with 2, give the message and print no answer.
expect_refusal() {
  message=$1
  shift
  expect_exit 2 "$@"
  expect_text err "$message"
  [ ! -s out ] || { echo "$*: expected no answer, but got: $(tail -n 9 out)"; exit 1; }
}
