#!/bin/sh
# Tests the output and exit codes of the built program, $PROGRAM. It runs in an empty folder.
set -eu

# Runs a command, saves what it prints in the files out and err, and checks its exit code.
expect_exit() {
  expected_code=$1
  shift
  code=0
  "$@" > out 2> err || code=$?
  if [ "$code" != "$expected_code" ]; then
    echo "$*: expected exit code $expected_code, but got $code: $(cat err)"
    exit 1
  fi
}

expect_text() {
  grep -qF -- "$2" "$1" || { echo "expected '$2' in $1, but got: $(cat "$1")"; exit 1; }
}

pile=$(dirname "$0")/../examples/pile.csv

expect_exit 0 "$PROGRAM" "$pile" --load 650 --height 60
expect_text out 'chevy-main-a'
expect_text out 'chevy-main-b'

# The search runs on every core, and its answer doesn't depend on how many there are.
if taskset -c 0 true 2> /dev/null; then
  mv out on_every_core
  expect_exit 0 taskset -c 0 "$PROGRAM" "$pile" --load 650 --height 60
  cmp out on_every_core
fi

# These are README.md's first cuts.
expect_exit 0 "$PROGRAM" "$pile" --load 650 --height 60 --allowance 30
expect_text out 'Parked on these: left 63.1 mm, right 62.9 mm.'

# The best pair by its tips is overstressed where its leaves meet, so the search has to go on.
expect_exit 0 "$PROGRAM" "$pile" --load 650 --height 60 --stress-limit 750

# This is README.md's sagging car.
set -- "$(dirname "$0")/../examples/sagging.csv" --load 520 --height 94 --measured-left 79 --measured-right 82
expect_exit 1 "$PROGRAM" "$@" --check
expect_text out '- left is too low'
expect_exit 0 "$PROGRAM" "$@" --keep both --add 1
expect_text out 'Height parked (mm)        92.0   92.8'

# A spring can sag past flat, so a height can be negative.
expect_exit 1 "$PROGRAM" "$pile" --load 650 --height -20 --effort 2
expect_text err 'no safe, matched pair was found that stands at -20 +/- 5 mm'

expect_exit 2 "$PROGRAM" missing --load 650 --height 60
expect_text err 'no such file or folder'

# A sheet that couldn't be saved isn't reported as a success.
if [ -w /dev/full ]; then
  expect_exit 3 sh -c '"$@" > /dev/full' sh "$PROGRAM" "$pile" --load 650 --height 60 --effort 2
  expect_text err 'the output is incomplete'
  expect_exit 3 sh -c '"$@" > /dev/full' sh "$PROGRAM" "$@" --check
fi

expect_exit 0 "$PROGRAM" --help
expect_text out usage
expect_text out 'the most leaves on one side (10 by default)'
