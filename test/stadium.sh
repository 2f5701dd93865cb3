#!/bin/sh
# Runs every command on a whole stadium: 80,000 seats, 8 colors, 10 scenes and 221 cues.
set -eu
. "$(dirname "$0")/helpers.sh"

layout='seats 40'
for _ in $(seq 19); do layout="$layout aisle 2 seats 40"; done
printf 'stand Anel\nrows 100-1 %s\n' "$layout" > stand

{
  printf 'show Final\nlimit 2s\n'
  for i in 0 1 2 3 4 5 6 7; do echo "color $i cor$i #${i}0${i}0f0"; done
  for i in $(seq 10); do
    echo "scene Cena$i"
    echo "stripes diagonal $((i + 20)) cor$((i % 8)) cor$(((i + 3) % 8))"
    echo "text \"É CAMPEÃO $i\" cor$(((i + 5) % 8)) scale 7"
    echo "wipe right by 84 every 1s"
    echo "hold 5s"
    echo "wave up cor0 width 20 by 10 every 1s"
    echo "hold 5s"
  done
} > show

"$PROGRAM" plan stand show > plan
check 'seats with a card' 80000 "$(awk -F '[( ]' '/^CARD/ { n += $4 } END { print n }' plan)"

# The print order has to equal the cards' packets, kind by kind.
awk '/^ROW/ { exit } $2 == "x" { print $3, $1 }' plan | sort > ordered
awk -F '[( ]' '/^CARD/ { seats = $4 } /^sheet/ { n[$3] += seats }
  END { for (kind in n) print kind, n[kind] }' plan | sort > packed
[ -s ordered ]
diff ordered packed

# So do the rows' bags, and the sheets that the slips list.
awk '/^ROW/ { in_rows = 1 } in_rows && $2 == "x" { n[$3] += $1 }
  END { for (kind in n) print kind, n[kind] }' plan | sort > bagged
diff ordered bagged

"$PROGRAM" cards stand show --html | grep -E '^<p>sheet|<article>' > slips
check 'slips' 80000 "$(grep -c '<article>' slips)"
awk -F '</svg> | / |</p>' '/^<p>/ { n[$2 "/" (NF == 5 ? $4 : "-")]++ }
  END { for (kind in n) print kind, n[kind] }' slips | sort > listed
diff ordered listed

"$PROGRAM" preview stand show > frames
check 'frames' 221 "$(grep -c '^cue' frames)"
check 'storyboard frames' 221 "$("$PROGRAM" preview stand show --svg | grep -c '<text')"
