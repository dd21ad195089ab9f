#!/bin/sh
# On sessions whose trials each have very many explanations, the built program, $PROGRAM, has to
# take under half a minute for 500 trials, and under 500 MB for 2,000. Run this in an empty folder.
# It needs GNU time, and takes a few minutes.
set -eu

# Takes a count, and a trial as pairs of a time and a state, which it sends every 4 seconds.
write_session() {
  echo "$2" | awk -v count="$1" '{
    print "time_ms,state"
    for (n = 0; n < count; n++) for (i = 1; i < NF; i += 2) print n * 4000 + $i "," $(i + 1)
  }' > session.csv
}

# Takes a protocol, a trial, and how each line of `trials` has to end.
expect_modest() {
  printf "$1" > lab.txt
  for count in 500 2000; do
    write_session "$count" "$2"
    /usr/bin/time -f '%e %M' -o usage timeout $((30 * count / 500)) \
      "$PROGRAM" --protocol lab.txt trials session.csv > out
    read -r seconds kilobytes < usage
    echo "$count trials: $seconds s, $((kilobytes / 1000)) MB"
    test "$kilobytes" -lt 500000
    test "$(grep -c "$3\$" out)" = "$count"
  done
}

# The press comes during a long picture.
expect_modest 'picture 1-2 500-3000\nbutton 32 30-500\nglitch 1\n' \
  '1000 1 1500 33 1600 1 3000 0' ',1,32,500,ok,'

# One of the end marker's wires falls late.
expect_modest 'start 254 5-20\npicture 1-200 5-20\nbutton 201-202 5-20\nend 255 5-20\nglitch 1\n' \
  '100 254 120 0 500 7 520 0 900 201 920 0 1300 255 1320 1 1321 0' ',7,201,400,ok,'

# A loose cable flickers for 200 ms in each break.
built_in='start 1 10-11\npicture 2 30-31\npicture 4 30-31\npicture 6 30-31\npicture 34 30-31\n'
built_in="${built_in}button 32 10\nbutton 64 10\nend 128 10-11\nglitch 1\n"
flicker=$(awk 'BEGIN { for (t = 0; t < 200; t++) printf "%d %d ", 1200 + t, 255 * (1 - t % 2) }')
expect_modest "$built_in" "100 1 110 0 500 2 530 0 800 32 810 0 900 128 910 0 $flicker" \
  ',2,32,300,ok,'
