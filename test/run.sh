#!/bin/sh
# Tests the output and exit codes of the built program, $PROGRAM. It runs in an empty folder.
set -eu

# Runs a command, saves what it prints in the files out and err, and checks its exit code.
expect_exit() {
  expected_code=$1
  shift
  code=0
  "$@" > out 2> err || code=$?
  if [ "$code" != "$expected_code" ]; then
    echo "$*: expected exit code $expected_code, but got $code: $(cat err)"
    exit 1
  fi
}

expect_text() {
  grep -qF -- "$2" "$1" || { echo "expected '$2' in $1, but got: $(cat "$1")"; exit 1; }
}

tunnel='--out sheets --heading 0 --width 10 --height 8 --face 140'
printf 'id,chainage,place,dip,dip_direction\nK1,138,crown,45,0\n' > in.csv
expect_exit 0 "$PROGRAM" in.csv $tunnel
expect_text out 'Ungrouped: 1 fracture'
expect_text sheets/sheet-001.svg stroke-dasharray

expect_exit 2 "$PROGRAM" missing.csv $tunnel
expect_text err 'no such file or folder'

if [ -w /dev/full ]; then
  expect_exit 3 sh -c '"$@" > /dev/full' sh "$PROGRAM" in.csv $tunnel
  expect_text err 'the list is incomplete'
fi

expect_exit 0 "$PROGRAM" --help
expect_text out usage
expect_text out 'seen_to and fault'
