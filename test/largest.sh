#!/bin/sh
# Prints the cards for 200 rows of 2,000 seats and 10,000 cues, which takes some 20 seconds. One
# more column, row or cue has to be refused at once.
set -eu
. "$(dirname "$0")/helpers.sh"

write_files() {
  printf 'stand Anel\nrows %s-1 seats %s\n' "$1" "$2" > stand
  printf 'show Final\nlimit 1s\ncolor V verde #008000\nscene Onda\n' > show
  printf 'box 2001 1 verde\nwave right verde width %s by 1 every 1s\n' "$3" >> show
}

expect_refusal() {
  code=0
  timeout 5 "$PROGRAM" cards stand show > out 2>&1 || code=$?
  check 'refusal' "1 mosaic: $1" "$code $(cat out)"
}

write_files 200 2001 7999
expect_refusal 'stand:2: a row can have at most 2,000 columns'
write_files 201 2000 7999
expect_refusal 'stand:2: a stand can have at most 200 rows'
write_files 200 2000 8000
expect_refusal 'show:6: a show can have at most 10,000 cues'

write_files 200 2000 7999
"$PROGRAM" cards stand show > cards 2> err
seats=$(tr -d , < cards | awk -F '[( ]' '/^CARD/ { n += $4 } END { print n }')
check 'seats with a card' 400000 "$seats"
grep -q '^  cue 10000 .* lower$' cards
check 'warnings' 'mosaic: show:5: warning: in Onda, the box runs off the edge of the stand' "$(cat err)"
