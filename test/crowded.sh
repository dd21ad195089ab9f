#!/bin/sh
# These sessions have more explanations than there's room to keep, so the built program, $PROGRAM,
# searches their later trials twice. Those have to be read just as the first ones are.
# slow/memory.sh measures longer ones.
set -eu
. "$(dirname "$0")/sessions.sh"

# Takes a protocol, a count, a trial as pairs of a time and a state, which it sends every 4 seconds,
# and the line that each trial has to get, with times that count from that trial's own 4 seconds.
expect_each() {
  printf "$1" > lab.txt
  repeat_trial "$2" 4000 "$3" > session.csv
  timeout 60 "$PROGRAM" --protocol lab.txt trials session.csv > out
  awk -F, -v OFS=, 'NR > 1 {
    words = split($7, word, " ")
    $7 = ""
    for (i = 1; i <= words; i++) {
      $7 = $7 (i > 1 ? " " : "") (word[i + 1] == "ms" ? word[i] % 4000 : word[i])
    }
    print $2 % 4000, $3, $4, $5, $6, $7
  }' out > lines
  test "$(grep -cx "$4" lines)" = "$2"
}

long_pictures='picture 1-2 500-3000\nbutton 32 30-500\nglitch 1\n'
expect_each "$long_pictures" 400 '1000 1 1500 33 1600 1 3000 0' '1000,1,32,500,ok,'
expect_each "$long_pictures" 400 '1000 1 1600 33 1700 1 3000 0' \
  '1000,1,32,,ambiguous,in another explanation it lacks button 32 at 1600 ms'

expect_each 'start 254 5-20\npicture 1-200 5-20\nbutton 201-202 5-20\nend 255 5-20\nglitch 1\n' \
  150 '100 254 120 0 500 7 520 0 900 201 920 0 1300 255 1320 1 1321 0' '100,7,201,400,ok,'

expect_each 'start 1 10-11\npicture 2-5 30-31\nbutton 32-33 10\nend 128 10-11\nglitch 1\n' \
  40 "$(flickering_trial)" '100,2,32,300,ok,'
