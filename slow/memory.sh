#!/bin/sh
# On sessions whose trials each have very many explanations, the built program, $PROGRAM, has to
# take under half a minute for 500 trials, and under 500 MB for 2,000. Run this in an empty folder.
# It needs GNU time, and takes a few minutes.
set -eu
. "$(dirname "$0")/../test/sessions.sh"

# Takes a protocol, a trial to send every 4 seconds, and how each line of `trials` has to end.
expect_modest() {
  printf "$1" > lab.txt
  for count in 500 2000; do
    repeat_trial "$count" 4000 "$2" > session.csv
    /usr/bin/time -f '%e %M' -o usage timeout $((30 * count / 500)) \
      "$PROGRAM" --protocol lab.txt trials session.csv > out
    read -r seconds kilobytes < usage
    echo "$count trials: $seconds s, $((kilobytes / 1000)) MB"
    test "$kilobytes" -lt 500000
    test "$(grep -c "$3\$" out)" = "$count"
  done
}

# The press comes during a long picture.
expect_modest 'picture 1-2 500-3000\nbutton 32 30-500\nglitch 1\n' \
  '1000 1 1500 33 1600 1 3000 0' ',1,32,500,ok,'

# One of the end marker's wires falls late.
expect_modest 'start 254 5-20\npicture 1-200 5-20\nbutton 201-202 5-20\nend 255 5-20\nglitch 1\n' \
  '100 254 120 0 500 7 520 0 900 201 920 0 1300 255 1320 1 1321 0' ',7,201,400,ok,'

# A loose cable flickers for 200 ms in each break.
built_in='start 1 10-11\npicture 2 30-31\npicture 4 30-31\npicture 6 30-31\npicture 34 30-31\n'
built_in="${built_in}button 32 10\nbutton 64 10\nend 128 10-11\nglitch 1\n"
expect_modest "$built_in" "$(flickering_trial)" ',2,32,300,ok,'
