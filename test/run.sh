#!/bin/sh
# Tests the output and exit codes of the built program, $PROGRAM. It runs in an empty folder.
set -eu

# Runs a command, saves what it prints in the files out and err, and checks its exit code.
expect_exit() {
  expected_code=$1
  shift
  code=0
  "$@" > out 2> err || code=$?
  if [ "$code" != "$expected_code" ]; then
    echo "$*: expected exit code $expected_code, but got $code: $(cat err)"
    exit 1
  fi
}

expect_text() {
  grep -qF -- "$2" "$1" || { echo "expected '$2' in $1, but got: $(cat "$1")"; exit 1; }
}

example=$(dirname "$0")/../example
expect_exit 0 "$PROGRAM" "$example/town.map" "$example/morning.walks" "$example/morning.notices"
diff "$example/morning.report" out

expect_exit 0 "$PROGRAM" "$example/town.map" "$example/morning.walks" "$example/updated.notices"
diff "$example/updated.report" out

expect_exit 0 "$PROGRAM" "$example/town.map" "$example/morning.walks" "$example/urgent.notices" \
  --capacity 1
diff "$example/urgent.report" out

expect_exit 1 "$PROGRAM" "$example/town.map" "$example/town.map" "$example/morning.notices"
expect_text err 'town.map:7: expected `walk NAME'

expect_exit 2 "$PROGRAM" missing missing missing
expect_text err 'no such file or folder'

# Not every system has this device, which is always full.
if [ -c /dev/full ]; then
  expect_exit 3 sh -c '"$@" > /dev/full' sh \
    "$PROGRAM" "$example/town.map" "$example/morning.walks" "$example/morning.notices"
  expect_text err 'the output is incomplete'
fi

expect_exit 0 "$PROGRAM" --help
expect_text out usage
