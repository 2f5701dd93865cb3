#!/bin/sh
# Plans and previews a long show, in which 4,000 seats change at each of 8,000 cues. Each takes a
# second or two. One whose work grew with the square of the show's length would take minutes.
set -eu

printf 'stand Norte\nrows 4-1 seats 1000\n' > stand

{
  printf 'show Longo\nlimit 1s\ncolor V verde #008000\ncolor B branco #ffffff\n'
  for _ in $(seq 4000); do
    printf 'scene Verde\nfill verde\nhold 1s\nscene Branco\nfill branco\nhold 1s\n'
  done
} > show

# Runs a command, and checks how many lines of its output match a pattern.
expect_lines() {
  expected=$1
  pattern=$2
  shift 2
  timeout 45 "$PROGRAM" "$@" > out || { echo "$*: failed, or took too long"; exit 1; }
  found=$(grep -c "$pattern" out)
  [ "$found" = "$expected" ] || { echo "$*: expected $expected of $pattern, but got $found"; exit 1; }
}

expect_lines 7999 'flip to' plan stand show
expect_lines 16000 '^VV*$' preview stand show
expect_lines 16000 "width='1000'.*#ffffff" preview stand show --svg
