#!/bin/sh
# The built program, $PROGRAM, has to time 500 clean trials in under half a minute, even if the
# protocol's pulses could hide many others.
set -eu
. "$(dirname "$0")/sessions.sh"

# Takes a protocol, and a trial as pairs of a time and a state, which it sends every 100 seconds.
expect_all_timed() {
  printf "$1" > lab.txt
  repeat_trial 500 100000 "$2" > clean.csv
  timeout 30 "$PROGRAM" --protocol lab.txt trials clean.csv > out
  test "$(grep -c ',ok,$' out)" = 500
}

expect_all_timed \
  'start 1 10-11\npicture 34 50-500\npicture 2 50-500\nbutton 32 20\nend 128 10\nglitch 1\n' \
  '100 1 111 0 500 34 1000 0 1200 32 1220 0 1500 128 1510 0'

expect_all_timed \
  'start 254 5-20\npicture 1-200 5-20\nbutton 201-202 5-20\nend 255 5-20\n' \
  '100 254 120 0 500 191 520 0 900 202 920 0 1500 255 1520 0'

expect_all_timed \
  'start 16 10\npicture 1-15 200-2000\nbutton 32 30-300\nbutton 64 30-300\nend 128 10\nglitch 1\n' \
  '100 16 110 0 500 15 1000 47 1300 15 2500 0 3000 128 3010 0'

expect_all_timed \
  'start 254 10-100\npicture 1-200 200-60000\nbutton 201-202 30-300\nend 255 10-300\n' \
  '100 254 200 0 500 127 60500 0 61000 202 61300 0 62000 255 62300 0'
