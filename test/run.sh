#!/bin/sh
# Tests the output and exit codes of the built program, $PROGRAM. It runs in an empty folder.
set -eu

# Runs a command, saves what it prints in the files out and err, and checks its exit code.
expect_exit() {
  expected_code=$1
  shift
  code=0
  "$@" > out 2> err || code=$?
  if [ "$code" != "$expected_code" ]; then
    echo "$*: expected exit code $expected_code, but got $code: $(cat err)"
    exit 1
  fi
}

expect_text() {
  grep -qF -- "$2" "$1" || { echo "expected '$2' in $1, but got: $(cat "$1")"; exit 1; }
}

usual="-u 0.03 --min-pitch 1.2 --max-pitch 2.2"
printf '10 11.63\n14.78 16.42\n' > edge

expect_exit 0 "$PROGRAM" edge $usual
expect_text out '12.508 ± 0.075'

expect_exit 1 "$PROGRAM" -u 0.03 --min-pitch 0.7 --max-pitch 2.2 < edge
expect_text out '2 pitches'

expect_exit 0 "$PROGRAM" edge $usual --catalog
expect_text out 'perf 12¼ to 12¾'

expect_exit 2 "$PROGRAM" missing $usual
expect_text err 'no such file or folder'

if [ -w /dev/full ]; then
  expect_exit 3 sh -c '"$@" > /dev/full' sh "$PROGRAM" edge $usual
  expect_text err 'output was lost'
  expect_exit 3 sh -c '"$@" > /dev/full' sh "$PROGRAM" edge $usual --catalog
fi

expect_exit 0 "$PROGRAM" --help
expect_text out usage
expect_text out --catalog
