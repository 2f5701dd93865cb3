#!/bin/sh
# Tests the output and exit codes of the built program, $PROGRAM. It runs in an empty folder.
set -eu

# Runs a command, saves what it prints in the files out and err, and checks its exit code.
expect_exit() {
  expected_code=$1
  shift
  code=0
  "$@" > out 2> err || code=$?
  if [ "$code" != "$expected_code" ]; then
    echo "$*: expected exit code $expected_code, but got $code: $(cat err)"
    exit 1
  fi
}

expect_text() {
  grep -qF -- "$2" "$1" || { echo "expected '$2' in $1, but got: $(cat "$1")"; exit 1; }
}

printf 'stand Norte\nrows 2-1 seats 4\n' > stand
printf 'show Final\nlimit 2s\ncolor V verde #008000\nscene Verde\nfill verde\nhold 2s\n' > show
expect_exit 0 "$PROGRAM" cards stand show
expect_text out 'CARD 1 (8 seats)'

sed 's/hold 2s/hold 1s/' show > rushed
expect_exit 1 "$PROGRAM" cards stand rushed
expect_text err 'rushed:6: too fast for 8 seats'

sed 's/fill verde/box 5 1 verde/' show > overhang
expect_exit 0 "$PROGRAM" cards stand overhang
expect_text err 'mosaic: overhang:5: warning: in Verde, the box runs off the edge of the stand'

expect_exit 2 "$PROGRAM" cards stand missing
expect_text err 'no such file or folder'

# Cards that didn't all reach their file mustn't pass for a full set.
if [ -w /dev/full ]; then
  expect_exit 3 sh -c '"$PROGRAM" cards stand show > /dev/full'
  expect_text err 'the output is incomplete'

  # A warning that can't be written doesn't stop the cards.
  expect_exit 0 sh -c '"$PROGRAM" cards stand overhang 2> /dev/full'
  expect_text out 'CARD 1'
fi

expect_exit 0 "$PROGRAM" --help
expect_text out usage
