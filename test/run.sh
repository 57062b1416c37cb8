#!/bin/sh
# Tests the output and exit codes of the built program, $PROGRAM. It runs in an empty folder.
set -eu

# Runs a command, saves what it prints in the files out and err, and checks its exit code.
expect_exit() {
  expected_code=$1
  shift
  code=0
  "$@" > out 2> err || code=$?
  if [ "$code" != "$expected_code" ]; then
    echo "$*: expected exit code $expected_code, but got $code: $(cat err)"
    exit 1
  fi
}

expect_text() {
  grep -qF -- "$2" "$1" || { echo "expected '$2' in $1, but got: $(cat "$1")"; exit 1; }
}

cat > site <<'END'
cable 1 kg/m
tension 50 kN at first
load 500 kg
clearance 4 m
tower 0 10
tower 100 10
ground 0 0
ground 100 0
END

expect_exit 0 "$PROGRAM" site --drawing view.svg
expect_text out '1-2    0.0  100.0       7.29'
expect_text view.svg '</svg>'

sed 's/clearance 4/clearance 8/' site > low
expect_exit 1 "$PROGRAM" low --drawing view.svg
expect_text out 'TOO LOW: span 1-2, from 24.4 m to 75.6 m.'
expect_text view.svg 'TOO LOW: span 1-2'

sed 's/load 500/load 20000/' site > heavy
expect_exit 3 "$PROGRAM" heavy --drawing heavy.svg
expect_text err "span 1-2, from tower 1 to 2, won't solve"
test ! -s out
test ! -e heavy.svg

expect_exit 2 "$PROGRAM" missing --drawing view.svg
expect_text err 'no such file or folder'

expect_exit 2 "$PROGRAM" site --drawing missing/view.svg
test ! -s out

expect_exit 0 "$PROGRAM" --help
expect_text out usage
