#!/bin/sh
# Tests the output and exit codes of the built program, $PROGRAM. It runs in an empty folder.
set -eu

# Runs a command, saves what it prints in the files out and err, and checks its exit code.
expect_exit() {
  expected_code=$1
  shift
  code=0
  "$@" > out 2> err || code=$?
  if [ "$code" != "$expected_code" ]; then
    echo "$*: expected exit code $expected_code, but got $code: $(cat err)"
    exit 1
  fi
}

expect_text() {
  grep -qF -- "$2" "$1" || { echo "expected '$2' in $1, but got: $(cat "$1")"; exit 1; }
}

expect_exit 0 "$PROGRAM" transform '(2, 1, 3)' 2,1,1,1
expect_text out 'transformed: (13, 17, 6)'

expect_exit 1 "$PROGRAM" equivalent 2,1,3 2,-1,3
expect_text out 'not equivalent'

if [ -w /dev/full ]; then
  expect_exit 3 sh -c '"$PROGRAM" group -23 > /dev/full'
  expect_text err 'the output is incomplete'
fi

# Each of these prints far more than a pipe holds, to a reader that stops early.
cut_short='{ "$PROGRAM" "$@"; echo $? > code; } | head -n 1; exit "$(cat code)"'
expect_exit 141 sh -c "$cut_short" sh group -1000000000039
[ ! -s err ] || { echo "expected no message, but got: $(cat err)"; exit 1; }
expect_exit 3 sh -c "$cut_short" sh compose $(yes 2,1,3 | head -n 50000)
expect_text err 'the output is incomplete'

expect_exit 2 "$PROGRAM" transform 1,3,1 1,0,0,1
expect_text err 'negative discriminant'

expect_exit 0 "$PROGRAM" --help
expect_text out usage
