# The checks that the shell scripts share. Each ends the script if it fails.

# Runs a command, saves what it prints in the files out and err, and checks its exit code.
expect_exit() {
  expected_code=$1
  shift
  code=0
  "$@" > out 2> err || code=$?
  if [ "$code" != "$expected_code" ]; then
    echo "$*: expected exit code $expected_code, but got $code: $(head err)"
    exit 1
  fi
}

# expect_lines COUNT PATTERN FILE checks how many of the file's lines match the pattern.
expect_lines() {
  count=$(grep -c -e "$2" "$3" || true)
  if [ "$count" != "$1" ]; then
    echo "expected $1 of '$2' in $3, but got $count: $(head "$3")"
    exit 1
  fi
}

# Checks how many rows the last command printed below the heading.
expect_rows() { expect_lines $(($1 + 1)) '' out; }

# Runs a command whose source has errors, so that it exits with 1 and prints no table.
expect_refusal() {
  expect_exit 1 "$@"
  expect_lines 0 '' out
}
