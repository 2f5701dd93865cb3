#!/bin/sh
# Fits ten lines of twenty letters at scale 3 to 80,000 seats, with the longest reach. That takes
# under a second, and mustn't take more than a few.
set -eu
. "$(dirname "$0")/helpers.sh"

layout='seats 40'
for _ in $(seq 19); do layout="$layout aisle 2 seats 40"; done
printf 'stand Anel\nrows 100-1 %s\n' "$layout" > stand

# The lines share a scene, and each pair is `$1` rows below the one before. `$2` has what they lose.
fit_ten() {
  {
    printf 'show Final\nlimit 2s\ncolor B branco #ffffff\nscene Letras\n'
    for i in 0 1 2 3 4 5 6 7 8 9; do
      place="$((1 + i % 2 * 420)) $((1 + i / 2 * $1))"
      echo "text CAMPEONATOBRASILEIRO branco scale 3 at $place fit 40 40"
    done
    echo 'hold 5s'
  } > show

  timeout 10 "$PROGRAM" check stand show > out
  check 'heading' 'FITTED: 10' "$(grep '^FITTED' out)"
  check 'spots lost' "$2" "$(awk '/spots lost/ { print $(NF - 2) }' out | paste -s -d ' ' -)"
}

# The counts were worked out by a separate solver, which goes one spot at a time.
fit_ten 23 '24 0 24 0 24 0 24 0 1,635 1,629'  # Close together, and the last two run off the stand.
fit_ten 0 '24 0 24 0 84 84 84 84 84 84'       # On top of each other.

# Fitted art covers the stand, over 20,000 boxes, and its hidden spots are counted in both places.
{
  printf 'show Final\nlimit 2s\ncolor B branco #ffffff\nscene Caixas\n'
  seq 0 19999 | awk '{ print "box 1 1 branco at " 1 + $1 % 200, 1 + int($1 / 200) }'
  printf 'art scale 1000 at 3 3 fit 4 4\nB\nend\nhold 5s\n'
} > show

timeout 10 "$PROGRAM" check stand show > out
check 'hidden spots' '  line 20005: in Caixas, the art has 20,000 spots hidden after fitting (was 19,404)' \
  "$(grep hidden out)"
