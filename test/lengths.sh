#!/bin/sh
# However long a protocol lets its pulses be, busy wires take the built program, $PROGRAM, only
# seconds. Each run takes about a second, and would take minutes if its time were quadratic.
set -eu

# Writes a recording whose wires go back and forth between two states, once in each period.
alternate() {
  awk -v a="$1" -v b="$2" -v period="$3" 'BEGIN {
    print "time_ms,state"
    for (n = 0; n < 200000; n++) print n * period "," (n % 2 ? b : a)
    print n * period ",0"
  }'
}

alternate 255 0 1 > loose_cable.csv
alternate 127 255 1 > one_loose_wire.csv
alternate 127 255 5 > stuck_wires.csv

for role in start picture button end; do
  for lengths in 2-1000000 100000 10000000; do
    printf 'glitch 1\npicture 64 10\nbutton 128 10\n%s 1-7 %s\n' "$role" "$lengths" > lab.txt
    for recording in *.csv; do
      timeout 30 "$PROGRAM" --protocol lab.txt trials "$recording" > out 2> err || {
        echo "$recording failed or timed out with: $role 1-7 $lengths"
        exit 1
      }
    done
  done
done
