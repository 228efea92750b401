#!/bin/sh
# Tests the output and exit codes of the built program, $PROGRAM. It runs in an empty folder.
set -eu

# Runs a command, saves what it prints in the files out and err, and checks its exit code.
expect_exit() {
  expected_code=$1
  shift
  code=0
  "$@" > out 2> err || code=$?
  if [ "$code" != "$expected_code" ]; then
    echo "$*: expected exit code $expected_code, but got $code: $(cat err)"
    exit 1
  fi
}

expect_text() {
  grep -qF -- "$2" "$1" || { echo "expected '$2' in $1, but got: $(cat "$1")"; exit 1; }
}

expect_exit 0 "$PROGRAM" route "$(dirname "$0")/../examples/headland.txt"
expect_text out 'arrival: minute 506 (8 h 26 min)'

# Standard input that comes from a file is read in place, by either reader.
cp "$(dirname "$0")/../examples/headland.txt" sea
sed 's/^/ /' sea > indented
for file in sea indented; do
  expect_exit 0 "$PROGRAM" route < "$file"
  expect_text out 'arrival: minute 506 (8 h 26 min)'
done

expect_exit 2 "$PROGRAM" route missing
expect_text err 'no such file or folder'

# Each thread needs open files of its own.
(ulimit -n 256; expect_exit 102 "$PROGRAM" route sea --threads 256)

expect_exit 0 "$PROGRAM" --help
expect_text out usage
