# Helpers for the scripts in this folder, which are given the built program as $PROGRAM.

# Runs the program, saves what it prints in the files out and err, and checks its exit code.
braid() {
  expected_code=$1
  shift
  code=0
  "$PROGRAM" "$@" > out 2> err || code=$?
  if [ "$code" != "$expected_code" ]; then
    echo "$*: expected exit code $expected_code, but got $code: $(cat out err)"
    exit 1
  fi
}

# Checks that a file has just the lines that are given on standard input.
expect_lines() { diff -u - "$1"; }

# Checks that a file has some text in it.
expect_text() {
  grep -qF -- "$2" "$1" || { echo "expected '$2' in $1, but got: $(cat "$1")"; exit 1; }
}
